"""pytest's `approx`."""
import collections.abc
import math
import sys


class Approx:
    def __init__(self, expected, rel=None, abs=None, nan_ok=False):
        self.expected, self.rel, self.abs, self.nan_ok = expected, rel, abs, nan_ok
        if isinstance(expected, collections.abc.Mapping):
            items = expected.values()
        elif is_collection(expected):
            if not hasattr(expected, "__getitem__"):
                raise TypeError("pytest.approx() only supports ordered sequences")
            items = expected
        else:
            items = []
        if any(isinstance(item, type(expected)) for item in items):
            raise TypeError("pytest.approx() does not support nested data structures")

    def __eq__(self, actual):
        expected = self.expected
        if isinstance(expected, collections.abc.Mapping):
            if not hasattr(actual, "keys") or set(actual.keys()) != set(expected):
                return False
            return all(self.is_near(actual[key], expected[key]) for key in expected)
        if is_collection(expected):
            if not hasattr(actual, "__len__") or len(actual) != len(expected):
                return False
            return all(map(self.is_near, actual, expected))
        return self.is_near(actual, expected)

    def is_near(self, actual, expected):
        if isinstance(expected, bool):
            return actual is expected
        if actual == expected:
            return True
        if not (is_number(actual) and is_number(expected)):
            return False
        if math.isnan(abs(expected)):
            return self.nan_ok and math.isnan(abs(actual))
        return not math.isinf(abs(expected)) and abs(expected - actual) <= self.tolerance(expected)

    def tolerance(self, expected):
        decimal = getattr(sys.modules.get("decimal"), "Decimal", ())
        number = decimal if isinstance(expected, decimal) else float
        tolerances = [number("1e-12") if self.abs is None else self.abs]
        if self.abs is None or self.rel is not None:
            tolerances.append((number("1e-6") if self.rel is None else self.rel) * abs(expected))
        if any(math.isnan(each) or each < 0 for each in tolerances):
            raise ValueError("a tolerance can't be negative or NaN")
        return max(tolerances)

    def __bool__(self):
        raise AssertionError("approx() is not supported in a boolean context")

    def __repr__(self):
        return f"approx({self.expected!r})"


def is_collection(value):
    return isinstance(value, collections.abc.Collection) and not isinstance(value, (str, bytes))


def is_number(value):
    """Any other kind of number, such as a Fraction, has imported `numbers`."""
    others = getattr(sys.modules.get("numbers"), "Number", ())
    return isinstance(value, (int, float, complex, others))
