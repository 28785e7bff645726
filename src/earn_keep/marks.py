"""pytest's marks, and unittest's."""
import os
import sys

from .cases import is_case
from .needs import need
from .not_run import NotRun
from .set_ups import attribute


class Mark:
    """Calling it with a test marks that test, and with anything else gives it arguments."""

    def __init__(self, name, args=(), kwargs=()):
        self.name, self.args, self.kwargs = name, args, dict(kwargs)
        self.axis = None  # A `parametrize` keeps its rows here, once they've been read.

    def with_args(self, /, *args, **kwargs):
        return Mark(self.name, self.args + args, self.kwargs | kwargs)

    def __call__(self, /, *args, **kwargs):
        if len(args) == 1 and not kwargs:
            is_wrapped = isinstance(args[0], (classmethod, staticmethod))
            marked = args[0].__func__ if is_wrapped else args[0]
            if callable(marked) and getattr(marked, "__name__", "<lambda>") != "<lambda>":
                marked.pytestmark = [*own_marks(marked), self]
                return args[0]
        return self.with_args(*args, **kwargs)


class Marks:
    """This is pytest.mark."""

    def __getattr__(self, name):
        if name.startswith("_"):
            raise AttributeError(name)
        return Mark(name)


def own_marks(place):
    marks = getattr(place, "__dict__", {}).get("pytestmark", [])
    marks = marks if isinstance(marks, (list, tuple)) else [marks]
    return [mark for mark in marks if isinstance(mark, Mark)]


def marks_of(module, classes, function):
    """They come in pytest's order, which is nearest first. pytest gives a TestCase no rows."""
    bases = [base for cls in classes[::-1] for base in cls.__mro__[::-1]]
    marks = [mark for place in [function, *bases, module] for mark in own_marks(place)]
    has_no_rows = classes and is_case(classes[-1])
    return [mark for mark in marks if not (has_no_rows and mark.name == "parametrize")]


def refuse_if_marked(module, classes, function, marks):
    def is_marked(flag, *names):
        return any(attribute(place, flag) for place in [function, *classes]) or any(
            applies(mark, getattr(function, "__globals__", vars(module)))
            for mark in marks
            if mark.name in names
        )

    if is_marked("__unittest_skip__", "skip", "skipif"):
        raise NotRun("is marked as skipped")
    if is_marked("__unittest_expecting_failure__", "xfail"):
        raise NotRun("is expected to fail")
    if any(mark.name == "filterwarnings" for mark in marks):  # It's pytest's, and not the user's.
        need("pytest.mark.filterwarnings")


def applies(mark, variables):
    conditions = [mark.kwargs["condition"]] if "condition" in mark.kwargs else mark.args
    if mark.name == "skip" or not conditions:
        return True
    return any(evaluate(each, variables) if isinstance(each, str) else each for each in conditions)


def evaluate(condition, variables):
    import platform  # At the top, this would slow down each process.

    try:
        return eval(condition, {"os": os, "sys": sys, "platform": platform, **variables})
    except NameError as error:
        if error.name == "config":
            need("config")
        raise
