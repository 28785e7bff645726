"""Says what an error was, and where in the given files it came from.

`positions` has the position of each of those files, under its path.
"""
import traceback

from stet import Line

CO_OPTIMIZED = 1  # This is inspect's, but importing that would slow down each process.


def describe(error, positions):
    message = "".join(traceback.format_exception_only(error)).strip()
    for frame, line in reversed(list(traceback.walk_tb(error.__traceback__))):
        if (path := frame.f_code.co_filename) in positions:
            message += f" ({path.rpartition('/')[2]}, line {line})"
            break
    return " ".join(message.split()).encode(errors="backslashreplace").decode()


def places_in(frames):
    return [(frame.f_code, line) for frame, line in frames]


def import_line(places, positions, is_loading):
    """Returns the first of these places that's in a given file and outside any function.

    Returns None unless a file was being imported, since a generator's code may run later. One
    that gives a test its rows runs while the test is loading, and that counts as its import.
    """
    own = [(code, line) for code, line in places if code.co_filename in positions]
    if is_loading or any(code.co_name == "<module>" for code, _ in own):
        for code, line in own:
            if line is not None and is_outside_functions(code):
                return Line(module=positions[code.co_filename], number=line)
    return None


def is_outside_functions(code):
    """Whether it's a module's own code, or that of a class or a comprehension in no function."""
    is_comprehension = code.co_name.startswith("<") and code.co_name != "<lambda>"
    is_function = code.co_flags & CO_OPTIMIZED and not is_comprehension
    return not is_function and "<locals>" not in code.co_qualname
