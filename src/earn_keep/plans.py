"""Works out all that one run of a test will call, before any of it is called."""
from .arguments import arguments_of, is_bare, missing_argument
from .cases import is_case, refuse_async_hooks, run_case
from .fixtures import Supply, refuse_hooks, uses_pytest, values_of
from .marks import marks_of, refuse_if_marked
from .needs import need
from .not_run import NotRun, call_plain, not_plain
from .rows import axes_of, pick_row
from .set_ups import class_layers, function_layer, module_layer


class Plan:
    """The outer layers each have a step limit of their own, and the inner ones share the test's."""

    def __init__(self, modules, test):
        """The modules are any conftest.py, and then the test's own."""
        module = modules[-1]
        classes, function = locate(module, test)
        self.outer = [module_layer(module)]
        self.function, self.case, self.sources, self.unsupplied = function, None, {}, []

        if not classes and test.row is None and is_bare(function) and not uses_pytest(modules):
            self.inner = [function_layer(module, function)]  # This only saves time.
        else:
            self.plan_fully(modules, classes, test)

    def plan_fully(self, modules, classes, test):
        marks = marks_of(modules[-1], classes, self.function)
        axes = axes_of(marks)
        row, row_marks = pick_row(axes, test.row)
        marks += row_marks
        refuse_if_marked(modules[-1], classes, self.function, marks)
        refuse_hooks(modules)
        if any(axis.is_indirect for axis in axes):
            need("indirect parametrization")

        self.outer += [layer for cls in classes for layer in class_layers(cls)]
        places = modules + [cls(test.name) if is_case(cls) else cls() for cls in classes]
        self.function = getattr(places[-1], test.name)
        if is_case(type(places[-1])):
            self.case = places[-1]
            refuse_async_hooks(self.case)
        self.plan_inner(places, marks, Supply(row))

    def plan_inner(self, places, marks, supply):
        *farther, nearest = [supply.add_place(place) for place in places]
        for name in sum(farther, []):
            supply.source(name)
        supply.add_layer(function_layer(places[-1], self.function))
        used = [name for mark in marks if mark.name == "usefixtures" for name in mark.args]
        for name in nearest + used:
            supply.source(name)

        asked, is_decorated = arguments_of(self.function)
        for name in asked:
            if supply.has(name) and self.case is None:  # pytest gives a TestCase no arguments.
                self.sources[name] = supply.source(name)
            elif is_decorated:
                self.unsupplied.append(name)
            else:
                need(name)
        self.inner = supply.layers()

    def run_test(self, attempt):
        if self.case is None:
            attempt.run_inner(call_plain, "a test", self.call, self.function)
        else:
            attempt.run_inner(run_case, self.case, attempt, self.call)

    def call(self, function):
        try:
            return function(**values_of(self.sources))
        except TypeError as error:  # Only the call shows which arguments a decorator supplies.
            if self.unsupplied and (name := missing_argument(error, self.unsupplied)):
                need(name)
            raise


def locate(module, test):
    """Returns the classes around a test, from the outside in, and its function."""
    place, classes = module, []
    for name in test.classes:
        place = getattr(place, name, None)
        if not isinstance(place, type):
            raise NotRun("there is no such class")
        classes.append(place)

    function = getattr(place, test.name, None)
    if not callable(function):
        raise NotRun("there is no such function")
    if isinstance(function, type):
        raise not_plain("a test")
    return classes, function
