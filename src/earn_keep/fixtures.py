"""pytest's fixtures. Each is made afresh for each run, so its scope only decides when it's made."""
import functools
import sys
import types

from .arguments import arguments_of
from .layers import Layer
from .needs import need
from .not_run import not_plain

SCOPES = ["session", "package", "module", "class", "function"]

# These would set a test up or run it in a way of their own, so it can't be judged without them.
HOOKS = [
    "pytest_plugins",
    "pytest_sessionstart",
    "pytest_runtest_protocol",
    "pytest_runtest_setup",
    "pytest_runtest_call",
    "pytest_pyfunc_call",
    "pytest_runtest_teardown",
]


def fixture(function=None, *, scope="function", params=None, autouse=False, ids=None, name=None):
    def decorate(function):
        @functools.wraps(function)
        def declared(*arguments, **named):
            raise RuntimeError(f"the fixture {function.__name__} was called directly")

        declared.earn_keep_fixture = types.SimpleNamespace(
            function=function, name=name, scope=scope, autouse=autouse, params=params
        )
        return declared

    return decorate if function is None else decorate(function)


def is_fixture(value):
    is_function = type(value) in (types.FunctionType, types.MethodType)
    return is_function and hasattr(value, "earn_keep_fixture")


def fixtures_in(place):
    """Yields each fixture of a module or an instance, with its name and its bound function."""
    if "pytest" not in sys.modules:  # This keeps other suites quick.
        return
    holder = place if isinstance(place, types.ModuleType) else type(place)
    for attribute in dir(holder):
        if is_fixture(getattr(holder, attribute, None)):
            declared = getattr(place, attribute)
            found, function = declared.earn_keep_fixture, declared.earn_keep_fixture.function
            if isinstance(declared, types.MethodType):
                function = types.MethodType(function, declared.__self__)
            yield found.name or attribute, found, function


def uses_pytest(modules):
    return "pytest" in sys.modules or len(modules) > 1 or "pytest_plugins" in vars(modules[0])


def refuse_hooks(modules):
    for name in HOOKS:
        if any(vars(module).get(name) for module in modules):
            need(name)


class Use(Layer):
    """One fixture in one run. `sources` has what gives each of its arguments a value."""

    def __init__(self, name, function, scope, sources):
        import inspect  # At the top, this would slow down each process.

        if inspect.iscoroutinefunction(function) or inspect.isasyncgenfunction(function):
            raise not_plain(name)
        super().__init__(self.make, self.finish)
        self.name, self.function, self.sources = name, function, sources
        self.yields = inspect.isgeneratorfunction(function)
        self.rank = max([SCOPES.index(scope), *(source.rank for source in sources.values())])

    def make(self):
        self.value = self.function(**values_of(self.sources))
        if self.yields:
            self.rest = self.value
            for self.value in self.rest:
                return
            raise ValueError(f"{self.name} did not yield a value")

    def finish(self):
        for _ in self.rest if self.yields else ():
            raise ValueError(f"{self.name} has more than one yield")


def values_of(sources):
    return {name: source.value for name, source in sources.items()}


class Supply:
    """Finds what gives each name its value: the test's row, or else the nearest fixture."""

    def __init__(self, row):
        self.row = row
        self.fixtures = {}  # Each name has a list, with the nearest first.
        self.uses = {}  # These are in the order in which they're asked for, after what they need.

    def add_place(self, place):
        """Takes the places from the farthest to the nearest. Returns this one's autouse names."""
        fixtures = list(fixtures_in(place))
        for name, found, function in fixtures:
            self.fixtures.setdefault(name, []).insert(0, (found, function))
        return [name for name, found, _ in fixtures if found.autouse]

    def has(self, name):
        return name in self.row or name in self.fixtures

    def source(self, name, askers=()):
        if name in self.row:
            return types.SimpleNamespace(value=self.row[name], rank=0)

        depth = askers.count(name)  # A fixture that asks for its own name gets the one it hides.
        if (name, depth) not in self.uses:
            if depth >= len(self.fixtures.get(name, [])):
                need(name)
            found, function = self.fixtures[name][depth]
            if found.params is not None or found.scope not in SCOPES:
                need(name)
            asked, _ = arguments_of(function)
            sources = {each: self.source(each, (*askers, name)) for each in asked}
            self.uses[name, depth] = Use(name, function, found.scope, sources)
        return self.uses[name, depth]

    def add_layer(self, layer):
        """In pytest, setup_function and setup_method take their turn among the fixtures."""
        layer.rank = SCOPES.index("function")
        self.uses[layer] = layer

    def layers(self):
        return sorted(self.uses.values(), key=lambda layer: layer.rank)
