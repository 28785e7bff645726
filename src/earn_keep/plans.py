"""Works out all that one run of a test will call, before any of it is called."""
from .layers import NotRun, call_plain, layer_of


class Plan:
    """The outer layers each have a step limit of their own, and the inner ones share the test's."""

    def __init__(self, module, test):
        self.function = getattr(module, test.name, None)
        if not callable(self.function):
            raise NotRun("there is no such function")
        if isinstance(self.function, type):
            raise NotRun("only a plain function can be run as a test")

        names = ["setUpModule", "setup_module"], ["tearDownModule", "teardown_module"]
        self.outer = [layer_of(module, *names, module)]
        self.inner = [layer_of(module, ["setup_function"], ["teardown_function"], self.function)]

    def run_test(self, attempt):
        attempt.run_inner(call_plain, "a test", self.function)
