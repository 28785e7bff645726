"""Finds the arguments that a test, a fixture or a set-up asks for."""
import sys
import types


def is_bare(function):
    """Whether it's a function that needs no argument, and has no mark or other attribute."""
    if type(function) is not types.FunctionType or function.__dict__:
        return False
    code = function.__code__
    return code.co_argcount == len(function.__defaults__ or ()) and code.co_kwonlyargcount == 0


def arguments_of(function):
    """Returns the names that have no default, and whether a decorator may supply some itself."""
    if is_bare(function):
        return [], False

    def passes_on(parameters):
        return hasattr(function, "__wrapped__") and any(map(is_variadic, parameters))

    signature, is_unwrapped = signature_of(function, passes_on)
    if signature is None:
        return [], False

    required = [each for each in signature.parameters.values() if each.default is each.empty]
    names = [each.name for each in required if not is_variadic(each)]
    return (names[count_mocks(function) :], True) if is_unwrapped else (names, False)


def takes_argument(function):
    """Whether it can be given just one argument, by position, which only *args would pass on."""

    def passes_on(parameters):
        return any(each.kind is each.VAR_POSITIONAL for each in parameters)

    signature, _ = signature_of(function, passes_on)
    if signature is None:
        return False
    try:
        signature.bind(None)
    except TypeError:
        return False
    return True


def signature_of(function, passes_on):
    """Returns its signature, or None if it has none, and whether that was unwrapped.

    If `passes_on` says of its parameters that they just pass arguments on, as a decorator's may,
    the signature is that of the function that it wraps.
    """
    import inspect  # At the top, this would slow down each process.

    try:
        own = inspect.signature(function, follow_wrapped=False)
        if passes_on(own.parameters.values()):
            return inspect.signature(function), True
        return own, False
    except (TypeError, ValueError):  # Some built-in functions have no signature.
        return None, False


def is_variadic(parameter):
    return parameter.kind in (parameter.VAR_POSITIONAL, parameter.VAR_KEYWORD)


def count_mocks(function):
    """mock.patch supplies this many of the first arguments."""
    default = getattr(sys.modules.get("unittest.mock"), "DEFAULT", None)
    patches = getattr(function, "patchings", [])
    return sum(not patch.attribute_name and patch.new is default for patch in patches)


def missing_argument(error, names):
    """Returns the first of these names that a TypeError says a call was missing, if any."""
    _, _, listed = str(error).partition("() missing ")
    return next((name for name in names if repr(name) in listed), None)
