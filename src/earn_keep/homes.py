"""Finds a test's home: the written function that it comes from, however it's wrapped.

Tests with the same home share their code.
"""
import ast
import builtins
import gc
from types import FunctionType, ModuleType

CO_VARARGS = 4  # This is inspect's, but importing that would slow down each process.
MOST_PARTS = 100  # Anything that holds more than this is data, and too slow to search.

undecorated = []  # These are the functions whose decorators are being called.
decorated = {}  # What the decorators returned is kept under its id, with the function.


def before_decorators(function):
    undecorated.append(function)
    return function


def after_decorators(result):
    decorated[id(result)] = result, undecorated.pop()
    return result


def watch_decorators(tree):
    """Has each decorated `def` record its function, which a decorator needn't keep in sight."""
    # In the module's own names, these could change rows that are made from dir().
    builtins.__undecorated__, builtins.__decorated__ = before_decorators, after_decorators
    for node in ast.walk(tree):
        if isinstance(node, (ast.FunctionDef, ast.AsyncFunctionDef)) and node.decorator_list:
            outer, inner = (
                ast.copy_location(ast.Name(name, ast.Load()), node.decorator_list[0])
                for name in ["__decorated__", "__undecorated__"]
            )
            node.decorator_list = [outer, *node.decorator_list, inner]


def home_of(place, name, positions):
    """Returns a text that stands for the home of a test that this module or class defines.

    Each file is searched in a process of its own, so it has to be the same in all of them.
    `positions` has each file's position, and the first is the module that's altered.
    """
    held = functions_in(vars(place)[name])
    own = [(each, depth) for each, depth in held if each.__code__.co_filename in positions]
    if not own:  # It's written in no given file, as a mock isn't, so it goes by its name.
        if isinstance(place, type):
            return f"{place.__module__}.{place.__qualname__}.{name}"
        return f"{place.__name__}.{name}"

    code = max(own, key=lambda each: likelihood(*each, positions))[0].__code__
    span = next((each for each in code.co_positions() if each[3]), None)  # Lambdas share lines.
    return f"{code.co_filename}:{code.co_firstlineno}:{span}"


def likelihood(function, depth, positions):
    """Ranks a function that a test holds as its home. Each item only breaks ties in those above."""
    code = function.__code__
    return (
        # One that's written as a test is the test, whatever is wrapped around it.
        is_written_as_test(code),
        # A function of the altered module is what's being tested, as in make(calc.fee).
        positions[code.co_filename] > 0,
        # A wrapper is shared by all that it wraps, and those tests are written separately.
        not is_wrapper(function, positions),
        # A factory tends to name the function that it makes as a test, unlike its helpers.
        code.co_name.startswith("test"),
        # The outermost is what runs as the test, and those inside are what it was given to use.
        -depth,
        # A decorator's helpers tend to come before what it's used on.
        code.co_firstlineno,
    )


def functions_in(test):
    """Yields each function that the test is or holds, with how deep inside it that is."""
    queue, seen = [(test, 0)], set()
    for held, depth in queue:
        _, value = decorated.get(id(held), (None, held))
        if id(value) not in seen:
            seen.add(id(value))
            if type(value) is FunctionType:
                yield value, depth
            queue += [(part, depth + 1) for part in parts_of(value)]


def parts_of(value):
    """This doesn't ask the value for attributes, since it may make any up."""
    if issubclass(type(value), (type, ModuleType)):
        return []
    if type(value) is not FunctionType:
        parts = gc.get_referents(value) + ([type(value).__call__] if callable(value) else [])
        return parts if len(parts) <= MOST_PARTS else []
    if is_written_as_test(value.__code__):
        return []
    if "__wrapped__" in vars(value):
        return [value.__wrapped__]
    captured = gc.get_referents(*value.__closure__ or ())
    return [*captured, *(value.__defaults__ or ()), *(value.__kwdefaults__ or {}).values()]


def is_written_as_test(code):
    """Whether it's named as a test, straight in a file or a class, as a wrapper wouldn't be."""
    is_local = code.co_qualname.endswith(f"<locals>.{code.co_name}")
    return code.co_name.startswith("test") and not is_local


def is_wrapper(function, positions):
    """Whether it seems to pass its arguments on to a function that it holds."""
    code = function.__code__
    if code.co_flags & CO_VARARGS or code.co_name == "__call__" or "__wrapped__" in vars(function):
        return True
    held = [part.__code__ for part in parts_of(function) if type(part) is FunctionType]
    return not code.co_name.startswith("test") and any(
        positions.get(inner.co_filename, 0) > 0 and inner.co_argcount == code.co_argcount
        for inner in held
    )
