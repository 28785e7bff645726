"""pytest's `fail`, `skip` and `raises`."""
import re
import traceback

from .needs import need_attribute
from .not_run import Skipped


class Failed(BaseException):
    """Like pytest's, this gets past `except Exception`, and is shown without a module."""

    __module__ = "builtins"


def fail(reason="", pytrace=True):
    raise Failed(reason)


def skip(reason="", *, allow_module_level=False):
    skipped = Skipped(reason)
    skipped.allow_module_level = allow_module_level
    raise skipped


def raises(expected_exception=None, *call, **named):
    if not call:
        return Raises(expected_exception, **named)

    function, *arguments = call
    if not callable(function):
        raise TypeError(f"{function!r} must be callable")
    with Raises(expected_exception) as caught:
        function(*arguments, **named)
    return caught


fail.Exception = raises.Exception = Failed
skip.Exception = Skipped


class Raises:
    def __init__(self, expected, match=None, check=None):
        if not expected and match is None and check is None:
            raise ValueError("raises has to be told what to expect")
        self.expected, self.match, self.check = expected or BaseException, match, check
        for kind in self.expected if isinstance(self.expected, tuple) else [self.expected]:
            if not (isinstance(kind, type) and issubclass(kind, BaseException)):
                raise TypeError(f"expected a type of exception, not {kind!r}")

    def __enter__(self):
        self.caught = ExceptionInfo()
        return self.caught

    def __exit__(self, kind, error, trace):
        if kind is None:
            fail(f"DID NOT RAISE {self.expected}")
        if not issubclass(kind, self.expected):
            return False

        vars(self.caught).update(type=kind, value=error, tb=trace, typename=kind.__name__)
        if self.match is not None:
            self.caught.match(self.match)
        if self.check is not None and not self.check(error):
            raise AssertionError("check did not return True")
        return True


class ExceptionInfo:
    def match(self, regexp):
        text = "\n".join([str(self.value), *getattr(self.value, "__notes__", [])])
        if not re.search(regexp, text):
            raise AssertionError(f"Regex pattern did not match. Regex: {regexp!r} Input: {text!r}")
        return True

    def errisinstance(self, exc):
        return isinstance(self.value, exc)

    def exconly(self, tryshort=False):
        return "".join(traceback.format_exception_only(self.value)).rstrip()

    def __repr__(self):
        return f"<ExceptionInfo {vars(self).get('value')!r}>"

    def __getattr__(self, name):
        if name in ("type", "value", "tb", "typename"):
            raise AssertionError(f".{name} can only be used after the context manager exits")
        need_attribute("ExceptionInfo", name)
