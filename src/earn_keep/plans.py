"""Works out all that one run of a test will call, before any of it is called."""
from .arguments import arguments_of, missing_argument
from .cases import drain, is_case, refuse_async_hooks, run_case
from .layers import NotRun, call_plain, layer_of
from .marks import marks_of, refuse_if_marked
from .needs import need
from .rows import axes_of, pick_row


class Plan:
    """The outer layers each have a step limit of their own, and the inner ones share the test's."""

    def __init__(self, module, test):
        classes, self.function = locate(module, test)
        marks = marks_of(module, classes, self.function)
        axes = axes_of(marks)
        self.values, row_marks = pick_row(axes, test.row)
        refuse_if_marked(module, classes, self.function, marks + row_marks)
        if any(axis.is_indirect for axis in axes):
            need("indirect parametrization")

        names = ["setUpModule", "setup_module"], ["tearDownModule", "teardown_module"]
        self.outer = [layer_of(module, *names, module)]
        self.outer += [layer for cls in classes for layer in class_layers(cls)]

        self.case = None
        if not classes:
            place, names = module, (["setup_function"], ["teardown_function"])
        elif is_case(classes[-1]):
            place = self.case = classes[-1](test.name)
            names = ["setup_method"], ["teardown_method"]  # It calls its own setUp, inside these.
            refuse_async_hooks(self.case)
        else:
            place = classes[-1]()
            names = ["setup_method", "setUp"], ["teardown_method", "tearDown"]

        self.function = getattr(place, test.name)
        self.inner = [layer_of(place, *names, self.function)]

        asked, is_decorated = arguments_of(self.function)
        self.supplied = [name for name in asked if name in self.values]
        self.unsupplied = [name for name in asked if name not in self.supplied]
        if self.unsupplied and not is_decorated:
            need(self.unsupplied[0])

    def run_test(self, attempt):
        if self.case is None:
            attempt.run_inner(call_plain, "a test", self.call, self.function)
        else:
            attempt.run_inner(run_case, self.case, attempt, self.call)

    def call(self, function):
        try:
            return function(**{name: self.values[name] for name in self.supplied})
        except TypeError as error:  # Only the call shows which arguments a decorator supplies.
            if self.unsupplied and (name := missing_argument(error, self.unsupplied)):
                need(name)
            raise


def locate(module, test):
    """Returns the classes around a test, from the outside in, and its function."""
    place, classes = module, []
    for name in test.classes:
        place = getattr(place, name, None)
        if not isinstance(place, type):
            raise NotRun("there is no such class")
        classes.append(place)

    function = getattr(place, test.name, None)
    if not callable(function):
        raise NotRun("there is no such function")
    if isinstance(function, type):
        raise NotRun("only a plain function can be run as a test")
    return classes, function


def class_layers(cls):
    if not is_case(cls):
        names = ["setup_class", "setUpClass"], ["teardown_class", "tearDownClass"]
        return [layer_of(cls, *names, cls)]

    own = layer_of(cls, ["setUpClass"], ["tearDownClass"], cls)
    own.clean_ups = lambda: drain(cls._class_cleanups)
    return [own, layer_of(cls, ["setup_class"], ["teardown_class"], cls)]
