"""pytest's `parametrize` and `param`."""
import collections
import enum
import itertools
import re

from .marks import Mark
from .not_run import NotRun


class Param:
    def __init__(self, *values, marks=(), id=None):
        if not isinstance(id, (str, type(None))):
            raise TypeError(f"expected id to be a string, not {id!r}")
        self.values, self.id = values, id
        self.marks = [marks] if isinstance(marks, Mark) else list(marks)


class Axis:
    """The rows of one `parametrize`. A test with several has a row for each combination."""

    def __init__(self, argnames, argvalues, indirect=False, ids=None, scope=None):
        is_text = isinstance(argnames, str)
        self.names = argnames.replace(",", " ").split() if is_text else list(argnames)
        self.is_bare = is_text and len(self.names) == 1
        self.is_indirect, self.ids = bool(indirect), ids
        self.rows = list(argvalues)

        # Each process orders such a set in its own way, so a position would mean nothing.
        if isinstance(argvalues, (set, frozenset)):
            if not all(isinstance(row, (int, float)) for row in self.rows):
                self.rows.sort(key=repr)
        if not self.rows:
            self.rows = [Param(*self.names, marks=Mark("skip"), id="NOTSET")]

    def row(self, at):
        row = self.rows[at]
        if not isinstance(row, Param):
            row = Param(row) if self.is_bare else Param(*row)
        if len(row.values) != len(self.names):
            raise ValueError(f"parametrize has the names {self.names}, but a row {row.values}")
        return row

    def row_ids(self):
        given = [] if self.ids is None or callable(self.ids) else self.ids
        given = list(itertools.islice(given, len(self.rows)))
        given += [None] * (len(self.rows) - len(given))
        return distinct([self.row_id(at, name) for at, name in enumerate(given)])

    def row_id(self, at, given):
        row = self.row(at)
        for choice in (row.id, given):
            if choice is not None and id_of(choice) is not None:
                return id_of(choice)
        pairs = zip(self.names, row.values)
        return "-".join(self.value_id(value, f"{name}{at}") for name, value in pairs)

    def value_id(self, value, fallback):
        chosen = self.ids(value) if callable(self.ids) else None
        choices = [None if chosen is None else id_of(chosen), id_of(value), fallback]
        return next(choice for choice in choices if choice is not None)


def id_of(value):
    if isinstance(value, re.Pattern):
        value = value.pattern
    if isinstance(value, str):
        return value.encode("unicode_escape").decode()
    if isinstance(value, bytes):
        return "".join("\\" if byte == ord("\\") else id_of(chr(byte)) for byte in value)
    if value is None or isinstance(value, (int, float, complex, enum.Enum)):
        return str(value)
    name = getattr(value, "__name__", None)
    return name if isinstance(name, str) else None


def distinct(ids):
    """Numbers the ids that are alike, as pytest does."""
    counts, taken, numbers = collections.Counter(ids), set(ids), collections.Counter()
    result = []
    for each in ids:
        name = each
        while counts[each] > 1 and name in taken:
            name = f"{each}{'_' if each[-1:].isdigit() else ''}{numbers[each]}"
            numbers[each] += 1
        taken.add(name)
        result.append(name)
    return result


def axes_of(marks):
    marks = [mark for mark in marks if mark.name == "parametrize"]
    for mark in marks:
        if mark.axis is None:  # Its rows may be an iterator, and several tests may have this mark.
            mark.axis = Axis(*mark.args, **mark.kwargs)
    return [mark.axis for mark in marks]


def row_ids(axes):
    combinations = itertools.product(*[axis.row_ids() for axis in axes])
    return distinct(["-".join(parts) for parts in combinations])


def pick_row(axes, row):
    """Returns a row's values by name, and its marks. Only its position counts, and not its id."""
    values, marks = {}, []
    position = 0 if row is None else row.position
    for axis in axes[::-1]:
        position, at = divmod(position, len(axis.rows))
        picked = axis.row(at)
        values.update(zip(axis.names, picked.values))
        marks += picked.marks
    if position > 0 or (row is None) != (not axes):
        raise NotRun("there is no such row")
    return values, marks
