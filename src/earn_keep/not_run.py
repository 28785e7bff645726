"""The ways in which a test isn't run: it's skipped or missing, or isn't a plain function."""
import sys
import types


class NotRun(Exception):
    pass


class Skipped(BaseException):
    """Like pytest's, this gets past `except Exception`, and is shown without a module."""

    __module__ = "builtins"
    allow_module_level = False


def is_skip(error):
    """Importing unittest here would slow down each process, and only its users need SkipTest."""
    return isinstance(error, (Skipped, getattr(sys.modules.get("unittest"), "SkipTest", ())))


def not_plain(role):
    return NotRun(f"only a plain function can be run as {role}")


def call_plain(role, function, /, *arguments, **named):
    # These would seem to go well, without having run any of their body.
    unrun = types.CoroutineType, types.GeneratorType, types.AsyncGeneratorType
    if function(*arguments, **named).__class__ in unrun:
        raise not_plain(role)
