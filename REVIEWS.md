# Reviews

## 2027-01-07, of 1485f79
I read the code and ran the built program. There's no pytest here, so I compared with `unittest` and
plain Python.

These went well:
- 120 random tables with many ties and 1 to 3 pins, checked against the ticket's rules and against
  runs without pins. Pins with odd names, and pins that have no credit or match nothing.
- 2,000 rows of one `parametrize` (41 seconds).
- A module reached through a link, with a byte-order mark and CRLF. A test file that's empty, cut
  short or given twice, and a full disk for the report.
- Tests that write or remove files, exit Python, or use threads, asyncio, sqlite3 or `doctest.testmod`.

### Bugs, worst first
**1. With `mock.patch` on a subclass, the report doesn't say that the code is shared.**
```python
# vat.py
import os
def gross(net):
    if os.environ.get("REGION") == "EU":
        return net + 20
    return net

# test_vat.py
import os, unittest
from unittest import mock
from vat import gross

class TestHome(unittest.TestCase):
    expected = 100
    def test_gross(self):
        self.assertEqual(gross(100), self.expected)

@mock.patch.dict(os.environ, REGION="EU")
class TestEU(TestHome):
    expected = 120
```
- Right: the line for `TestHome::test_gross` ends in `; keep its code for TestEU::test_gross`, by
  rule 10 and "Shared code" in README.md. It does if `setUp` sets the variable instead.
- Seen: just `TestHome::test_gross  is covered by TestEU::test_gross`, even with the latter pinned.
  Deleting the redundant method deletes the only kept test too: `unittest` then runs 0 tests, and
  says OK.

**2. A bug that's caught by a row that it adds is listed as uncaught, and the test as redundant.**
```python
# tiers.py
TIERS = 3
NAMES = ["basic", "plus", "pro"]
def name(t):
    return NAMES[t]

# test_tiers.py
import pytest, tiers
@pytest.mark.parametrize("t", range(tiers.TIERS))
def test_every_tier_has_a_name(t):
    assert tiers.name(t)
```
- Right: `3` -> `4` is caught, since the fourth row raises IndexError, so the function has to stay
  (rules 1 and 5). NOTES.md excuses a test that a bug removes, but not one that it adds.
- Seen: "The full suite catches 0 of 1 bug", an empty Keep list, and "catches nothing" for all three
  rows, with no warning. It's also 0 of 1 if a loop adds methods to a `TestCase` by `setattr`, where
  `unittest` does fail with that bug.

**3. The smaller suite can miss a bug that the full suite catches, with no warning.**
```python
# calc.py
import math
def whole(x): return math.floor(x + 0.5)
def twice(x): return x + x

# test_calc.py
import unittest, calc
from unittest import mock
class T(unittest.TestCase):
    def test_a(self):
        mock.patch("math.floor", return_value=2).start()
        assert calc.twice(1) == 2
    def test_b(self): mock.patch.stopall()
    def test_c(self): assert calc.whole(2) == 2
```
- Right: a smaller suite that catches `x + 0.5` -> `x - 0.5` (SPEC.md, rule 1), or else a warning.
  README.md's cases of a hidden catch are all of one that's hidden in the full suite.
- Seen: "The smaller suite catches the same", keeping `test_a` and `test_c`. With that bug,
  `unittest` fails on all three tests, but passes on those two. It takes a test that leaves a patch
  for another to undo, so it should be rare.

**4. A valid module is refused if an f-string's braces hold a no-break space.**
```python
# money.py, where <NBSP> stands for the character U+00A0 itself
def euros(n):
    sign = "-" if n < 0 else ""
    text = format(abs(n), ",")
    return sign + f"{text.replace(',', '<NBSP>')} EUR"

# test_money.py
from money import euros
def test_euros():
    assert euros(-1200) == "-1\xa0200 EUR"
```
- Right: a report. Python runs the module, and the test passes. At worst, a change is left out and
  counted, as NOTES.md says.
- Seen, with Python 3.11: exit 1 and `money.py: ValueError: Unable to avoid backslash in f-string
  expression part`. It names no line, and the module has no backslash.

**5. Ten tests of an eight-line function take four minutes.**
```python
# growth.py
def power(base, n):
    result = 1
    while n > 0:
        if n % 2:
            result *= base
        base *= base
        n //= 2
    return result

# test_growth.py
import pytest
from growth import power
@pytest.mark.parametrize("n", range(10))
def test_power(n):
    assert power(3, n) == 3 ** n
```
- Right: a report in well under a minute, for 10 bugs and tests that take microseconds.
- Seen: 240 seconds with the default options, with only two of four cores busy when I looked. With
  `--timeout 500ms`, the very same report took 12 seconds. NOTES.md says that a hang is waited for
  twice, but nothing tells the user that it's waited for with each test in turn.

### For the owner to decide
README.md or NOTES.md allows each of these. I tried them, and each could hurt a user, with no
warning in the report.
- **A test that a kept test calls is called redundant.** If `TestB.test_fee` begins with
  `super().test_fee()`, then `TestA::test_fee` "is covered by TestB::test_fee", with no "keep its
  code". Deleting it breaks the kept test.
- **Pinned tests off the Keep list aren't in the run that warns.** A pinned test sets `math.tau = 0`,
  a second restores it, and a third needs it. The second "catches nothing", and without it the two
  lists that README.md says to keep fail on the original.
- **A mess in the user's own module isn't noticed.** One kept test sets `fee.RATE = 0`, a redundant
  one resets it, and the next kept test needs it. The smaller suite fails when it's really run.
- **Some tests that `unittest` runs are left out without a word:** doctests added by `load_tests`,
  and `runTest`. It ran 3 tests where the report had 1, and listed as uncaught 4 of 6 bugs that the
  doctest's examples catch.
- **An imported test only runs in the file that it's written in.** If `test_big.py` imports a shared
  test and overrides its fixture, that run is left out, and the bugs that only it would catch are
  listed as uncaught.
- **An unlisted `conftest.py` is ignored, even beside the tests.** With an autouse fixture that checks
  a result, the report gave 4 of 6 bugs without it and 6 of 6 with it.

## 2027-01-07, second review, of 492903f
The code hasn't changed since the review above, so its findings still stand. I looked at what a
test's file does when it's imported, and at how the sandbox differs from a real run. There's still no
pytest here, so I compared with `unittest`.

These went well:
- Python's own `colorsys`, `graphlib`, `shlex` and `textwrap`, with their suites. For all 564 bugs,
  caught or uncaught agreed with a real run of `unittest`.
- Tests that try to change a file's mode, owner, times, size or name, make links or folders, or read
  standard input. Deep recursion, thread pools and time zones.
- Modules named like the standard library's, very small and very large limits, and killing the
  command during a test, which left no process behind.
- A table of 1,000 numbers with ten tests (35 seconds), and one of 3,000 (184 seconds).

### Bugs, worst first
**1. Deleting a redundant row or class loses the bugs that its own values catch.**
```python
# money.py
class Money:
    def __init__(self, cents):
        if cents < 0:
            raise ValueError("negative")
        self.cents = cents
    def doubled(self):
        return self.cents * 2

# test_money.py
import pytest
from money import Money
@pytest.mark.parametrize("money, expected", [(Money(5), 10), (Money(0), 0)])
def test_doubled(money, expected):
    assert money.doubled() == expected
```
- Right: the second row stays, or the report warns. Only `Money(0)` catches `cents < 0` ->
  `cents <= 0` and `0` -> `1` (SPEC.md, rule 1).
- Seen: "The smaller suite catches the same", 5 of 5, and `test_doubled[money1-0]  is covered by
  test_doubled[money0-10]`. After deleting that row, as "Shared code" in README.md says to, the command
  itself reports 3 of 5. It's the same with two `TestCase` classes that have `money = Money(5)` and
  `money = Money(0)`: with `<=`, `unittest` fails before the redundant class is deleted, and passes
  after.

**2. A test that loops over files of cases "catches nothing".**
```python
# fee.py
def fee(n):
    return 5 if n > 10 else 0

# test_fee.py, beside cases/low.txt, which holds "10 0", and cases/high.txt, which holds "11 5"
import pathlib, unittest
from fee import fee
class T(unittest.TestCase):
    def test_recorded_cases(self):
        for path in (pathlib.Path(__file__).parent / "cases").glob("*.txt"):
            n, expected = map(int, path.read_text().split())
            self.assertEqual(fee(n), expected)
    def test_zero(self):
        self.assertEqual(fee(0), 0)
```
- Right: `test_recorded_cases` isn't called redundant (rules 1, 5 and 11). NOTES.md says that a test
  can't read the user's files, so "No credit" would do, as it gets if it calls `os.listdir`.
- Seen: `T::test_recorded_cases  catches nothing`, with no warning, and 3 of 5 bugs listed as
  uncaught. Under `unittest`, that test fails with each of the three.

**3. A test that checks for a `DeprecationWarning` doesn't see it.**
```python
# fee.py
import warnings
def fee(n, old=False):
    if old:
        warnings.warn("old is going", DeprecationWarning)
    return n

# test_fee.py
import unittest, warnings, fee
class T(unittest.TestCase):
    def test_no_warning(self):
        with warnings.catch_warnings(record=True) as seen:
            fee.fee(3)
        self.assertEqual(seen, [])
```
- Right: `False` -> `True` is caught and the test is kept, since `python3 -m unittest` fails with that
  bug (rules 1 and 5). README.md says that such suites "run as they stand".
- Seen: 0 of 1 bug, and `T::test_no_warning  catches nothing`. The opposite test, that `old=True`
  gives one warning, passes under `unittest` but is listed as failing on the original.

**4. Tests that each fit well within `--memory` lose their credit with `MemoryError`.**
```python
# size.py
def is_small(n): return n < 10

# test_size.py
import pytest, size
DATA = list(range(3_000_000))
@pytest.mark.parametrize("n", range(20))
def test_small(n):
    assert size.is_small(DATA[n]) == (n < 10)
```
- Right: 3 of 3 bugs, keeping `test_small[10]`, as with `--memory 4000`. The help says that the 1024
  megabytes are what "one test may take", and that row alone passes with `--memory 200`.
- Seen: 12 of the 20 rows are listed as failing on the original, and 2 of the 3 bugs as uncaught. With
  such a list made in `setUp`, the last of 15 tests lost its credit, though `unittest` runs all 15
  in 134 MB.

**5. A method that another class borrows by assignment isn't said to be shared.**
```python
# fee.py
def fee(n): return n * 2

# test_fee.py
import unittest
from fee import fee
class A(unittest.TestCase):
    n = 0
    def test_fee(self): assert fee(self.n) == 2 * self.n
class B(unittest.TestCase):
    n = 3
    test_fee = A.test_fee
```
- Right: the line for `A::test_fee` ends in `; keep its code for B::test_fee` (rule 10).
- Seen: just `A::test_fee  catches nothing`. Deleting it breaks the file's import, so the
  user would at least notice.

### For the owner to decide
README.md or NOTES.md allows each of these, or can be read to. I tried them all.
- **A test that the user's runner never runs can be kept in place of one that it does.** I saw this
  with `__test__ = False`, and with a plain `class TestOld:` beside a `TestCase`, which `unittest`
  ignores. The only real test "catches the same bugs as" the dead one, so deleting it leaves none.
- **`pytest_configure` in a listed `conftest.py` is ignored without a word.** Mine set `REGION=EU`, so
  the tests were judged on the other branch, and the EU branch's bugs were listed as uncaught.
- **`logging.basicConfig(stream=LOG)` at the top of a test file only works for the first test.** A
  later test that reads `LOG` passes under `unittest`, but is listed as failing on the original. One
  that checks that `LOG` stays empty was said to catch nothing. No test changes the library here.
- **A type alias is altered,** though "type hints" never are. `Amount: TypeAlias = int | float` becomes
  `int & float`, and a test whose body is `pass` is kept for catching that.
- **Anything callable whose name starts with `test` is a test.** `test_gateway = mock.Mock()` is listed
  as redundant.
