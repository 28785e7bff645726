"""Finds the tests in a module that has been imported."""
import sys

from stet import ParametrizeRow, Test

from .cases import is_case
from .fixtures import is_fixture
from .homes import home_of
from .marks import marks_of
from .rows import axes_of, row_ids


def find_tests(module, position, positions):
    """`positions` has the position of each given file."""
    members = list(vars(module).items())
    own = [(name, value) for name, value in members if not was_imported(module, name, value)]
    tests = []
    for around, name in walk(own, {}):
        classes, names = list(around), list(around.values())
        home = home_of(owner(classes[-1], name) if classes else module, name, positions)
        for row in rows_of(module, classes, name):
            tests.append(Test(module=position, classes=names, name=name, row=row, home=home))
    return tests


def rows_of(module, classes, name):
    axes = axes_of(marks_of(module, classes, getattr([module, *classes][-1], name)))
    if not axes:
        return [None]
    return [ParametrizeRow(position=at, id=id) for at, id in enumerate(row_ids(axes))]


def was_imported(module, name, value):
    written_in = sys.modules.get(getattr(value, "__module__", None), module)
    return written_in is not module and getattr(written_in, name, None) is value


def walk(members, around):
    """Yields each test's name, after the classes that are around it, with their own names."""
    for name, value in members:
        if not isinstance(value, type):
            if name.startswith("test") and callable(value) and not is_fixture(value):
                yield around, name
        elif is_case(value):
            methods = [each for each in members_of(value) if not isinstance(each[1], type)]
            yield from walk(sorted(methods, key=lambda each: each[0]), {**around, value: name})
        elif name.startswith("Test") and value not in around:
            yield from walk(members_of(value), {**around, value: name})


def members_of(cls):
    """They come as they're written, with the inherited ones first."""
    names = [name for base in cls.__mro__[::-1] for name in vars(base) if owner(cls, name) is base]
    return [(name, getattr(cls, name, None)) for name in names]


def owner(cls, name):
    """Returns the class that defines this member."""
    return next(base for base in cls.__mro__ if name in vars(base))
