"""Finds the written function that a test comes from, however it's wrapped."""
import ast
import builtins
import gc
from types import FunctionType, ModuleType

CO_VARARGS = 4  # This is inspect's, but importing that would slow down each process.
MOST_PARTS = 100  # Anything that holds more than this is data, and too slow to search.

undecorated = []  # These are the functions whose decorators are being called.
decorated = {}  # What the decorators returned is kept under its id, with the function.


def before_decorators(function):
    undecorated.append(function)
    return function


def after_decorators(result):
    decorated[id(result)] = result, undecorated.pop()
    return result


def watch_decorators(tree):
    """Has each decorated `def` record its function, which a decorator needn't keep in sight."""
    # In the module's own names, these could change rows that are made from dir().
    builtins.__undecorated__, builtins.__decorated__ = before_decorators, after_decorators
    for node in ast.walk(tree):
        if isinstance(node, (ast.FunctionDef, ast.AsyncFunctionDef)) and node.decorator_list:
            outer, inner = (
                ast.copy_location(ast.Name(name, ast.Load()), node.decorator_list[0])
                for name in ["__decorated__", "__undecorated__"]
            )
            node.decorator_list = [outer, *node.decorator_list, inner]


def origin_of(test, positions):
    """Returns where the test's function is written, or None if that's in no given file.

    `positions` has each file's position, and the first is the module that's altered.
    """

    def likelihood(found):
        function, depth = found
        code = function.__code__
        return (
            is_written_as_test(code),
            positions[code.co_filename] > 0,
            not is_wrapper(function, positions),
            code.co_name.startswith("test"),
            -depth,
            code.co_firstlineno,  # A decorator's helpers tend to come before what it's used on.
        )

    own = [each for each in functions_in(test) if each[0].__code__.co_filename in positions]
    if not own:
        return None
    code = max(own, key=likelihood)[0].__code__
    span = next((each for each in code.co_positions() if each[3]), None)  # Lambdas share lines.
    return f"{code.co_filename}:{code.co_firstlineno}:{span}"


def functions_in(test):
    """Yields each function that the test is or holds, with how deep inside it that is."""
    queue, seen = [(test, 0)], set()
    for held, depth in queue:
        _, value = decorated.get(id(held), (None, held))
        if id(value) not in seen:
            seen.add(id(value))
            if type(value) is FunctionType:
                yield value, depth
            queue += [(part, depth + 1) for part in parts_of(value)]


def parts_of(value):
    """This doesn't ask the value for attributes, since it may make any up."""
    if issubclass(type(value), (type, ModuleType)):
        return []
    if type(value) is not FunctionType:
        parts = gc.get_referents(value) + ([type(value).__call__] if callable(value) else [])
        return parts if len(parts) <= MOST_PARTS else []
    if is_written_as_test(value.__code__):
        return []
    if "__wrapped__" in vars(value):
        return [value.__wrapped__]
    captured = gc.get_referents(*value.__closure__ or ())
    return [*captured, *(value.__defaults__ or ()), *(value.__kwdefaults__ or {}).values()]


def is_written_as_test(code):
    """Whether it's named as a test, straight in a file or a class, as a wrapper wouldn't be."""
    is_local = code.co_qualname.endswith(f"<locals>.{code.co_name}")
    return code.co_name.startswith("test") and not is_local


def is_wrapper(function, positions):
    """Whether it seems to pass its arguments on to a function that it holds."""
    code = function.__code__
    if code.co_flags & CO_VARARGS or code.co_name == "__call__" or "__wrapped__" in vars(function):
        return True
    held = [part.__code__ for part in parts_of(function) if type(part) is FunctionType]
    return not code.co_name.startswith("test") and any(
        positions.get(inner.co_filename, 0) > 0 and inner.co_argcount == code.co_argcount
        for inner in held
    )
