"""Works out all that one run of a test will call, before any of it is called."""
from .layers import NotRun, call_plain, layer_of


class Plan:
    """The outer layers each have a step limit of their own, and the inner ones share the test's."""

    def __init__(self, module, test):
        classes, self.function = locate(module, test)
        names = ["setUpModule", "setup_module"], ["tearDownModule", "teardown_module"]
        self.outer = [layer_of(module, *names, module)] + [class_layer(cls) for cls in classes]

        if classes:
            instance = classes[-1]()
            self.function = getattr(instance, test.name)
            self.inner = [method_layer(instance, self.function)]
        else:
            names = ["setup_function"], ["teardown_function"]
            self.inner = [layer_of(module, *names, self.function)]

    def run_test(self, attempt):
        attempt.run_inner(call_plain, "a test", self.function)


def locate(module, test):
    """Returns the classes around a test, from the outside in, and its function."""
    place, classes = module, []
    for name in test.classes:
        place = getattr(place, name, None)
        if not isinstance(place, type):
            raise NotRun("there is no such class")
        classes.append(place)

    function = getattr(place, test.name, None)
    if not callable(function):
        raise NotRun("there is no such function")
    if isinstance(function, type):
        raise NotRun("only a plain function can be run as a test")
    return classes, function


def class_layer(cls):
    return layer_of(cls, ["setup_class", "setUpClass"], ["teardown_class", "tearDownClass"], cls)


def method_layer(instance, method):
    return layer_of(instance, ["setup_method", "setUp"], ["teardown_method", "tearDown"], method)
