"""Finds the arguments that a function asks for by name."""
import sys
import types


def is_bare(function):
    """Whether it's a function that needs no argument, and has no mark or other attribute."""
    if type(function) is not types.FunctionType or function.__dict__:
        return False
    code = function.__code__
    return code.co_argcount == len(function.__defaults__ or ()) and code.co_kwonlyargcount == 0


def arguments_of(function):
    """Returns the names that have no default, and whether a decorator may supply some itself."""
    if is_bare(function):
        return [], False

    import inspect  # At the top, this would slow down each process.

    try:
        parameters = inspect.signature(function, follow_wrapped=False).parameters.values()
        passes_on = hasattr(function, "__wrapped__") and any(map(is_variadic, parameters))
        if passes_on:
            parameters = inspect.signature(function).parameters.values()
    except (TypeError, ValueError):  # Some built-in functions have no signature.
        return [], False

    required = [each for each in parameters if each.default is each.empty]
    names = [each.name for each in required if not is_variadic(each)]
    return (names[count_mocks(function) :], True) if passes_on else (names, False)


def is_variadic(parameter):
    return parameter.kind in (parameter.VAR_POSITIONAL, parameter.VAR_KEYWORD)


def count_mocks(function):
    """mock.patch supplies this many of the first arguments."""
    default = getattr(sys.modules.get("unittest.mock"), "DEFAULT", None)
    patches = getattr(function, "patchings", [])
    return sum(not patch.attribute_name and patch.new is default for patch in patches)


def missing_argument(error, names):
    """Returns the first of these names that a TypeError says a call was missing, if any."""
    _, _, listed = str(error).partition("() missing ")
    return next((name for name in names if repr(name) in listed), None)
