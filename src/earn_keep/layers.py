"""A run of a test is made of layers, each of which is a set-up with its tear-down."""
import functools
import sys
import types


class NotRun(Exception):
    pass


class Skipped(BaseException):
    """Like pytest's, this gets past `except Exception`, and is shown without a module."""

    __module__ = "builtins"
    allow_module_level = False


class Layer:
    """The tear-down only runs if the set-up went well. The clean-ups then run either way.

    The set-up and the tear-down may each be None.
    """

    def __init__(self, set_up, tear_down):
        self.set_up, self.tear_down = set_up, tear_down
        self.clean_ups = lambda: ()


def layer_of(owner, set_ups, tear_downs, argument):
    return Layer(hook(owner, set_ups, argument), hook(owner, tear_downs, argument))


def hook(owner, names, argument):
    """Returns a call of the first of these functions that the owner has, or else None."""
    for name in names:
        function = attribute(owner, name)
        if callable(function) and not is_fixture(function):
            arguments = [argument] if takes_argument(function) else []
            return functools.partial(call_plain, name, function, *arguments)
    return None


def is_fixture(value):
    is_function = type(value) in (types.FunctionType, types.MethodType)
    return is_function and hasattr(value, "earn_keep_fixture")


def attribute(owner, name):
    """A module's __getattr__ isn't asked, since it may make up any name."""
    is_module = isinstance(owner, types.ModuleType)
    return vars(owner).get(name) if is_module else getattr(owner, name, None)


def takes_argument(function):
    import inspect  # At the top, this would slow down each process.

    try:
        signature = inspect.signature(function, follow_wrapped=False)
        if any(each.kind is each.VAR_POSITIONAL for each in signature.parameters.values()):
            signature = inspect.signature(function)  # A decorator passes on whatever it's given.
        signature.bind(None)
    except (TypeError, ValueError):  # Some built-in functions have no signature.
        return False
    return True


def call_plain(role, function, /, *arguments, **named):
    # These would seem to go well, without having run any of their body.
    unrun = types.CoroutineType, types.GeneratorType, types.AsyncGeneratorType
    if function(*arguments, **named).__class__ in unrun:
        raise NotRun(f"only a plain function can be run as {role}")


def is_skip(error):
    """Importing unittest here would slow down each process, and only its users need SkipTest."""
    return isinstance(error, (Skipped, getattr(sys.modules.get("unittest"), "SkipTest", ())))
