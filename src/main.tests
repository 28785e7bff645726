import ./helpers/command { Finished, disk_with, fee, report_on, run_command, run_on }
import ./runner { Runner }

const calc = "def is_small(n):\n  return n < 5 or n == 9\n"

const checks = """
  from calc import is_small
  def test_slow(): assert all(is_small(n) for n in [0, 1])
  def test_zero(): assert is_small(0)
  def test_five(): assert not is_small(5)
  def test_six(): assert not is_small(6)
  def test_idle(): print(is_small(1))
  def test_wrong(): assert is_small(7), '\\x1b[2J'
  """

// Runs the command beside these files.
fn run_with(arguments: Str) -> Finished {
  var disk = disk_with([
    ("lib/calc.py", calc),
    ("checks.py", checks),
    ("more.py", "from helper import nine\ndef test_zero(): assert nine()"),
    ("helper.py", "import calc\ndef nine(): return calc.is_small(9)"),
    ("calc.py", ""),
    ("bad.py", "def f(:"),
    ("cases.py", "match 'a':\n  case \{1: b, 2: c}: pass"),
    ("tabs.py", "rate = 1\t# a\tb"),
    ("idle.py", "def test_idle(): pass"),
  ])
  disk.files["latin.py"] = [0xa3]
  run_command(disk, arguments.words().map(word => "{word}"))
}

fn output_of(arguments: Str) -> Text {
  finished = run_with(arguments)
  expect finished.exit_code == 0
  finished.output
}

const expected_report = """
  The full suite catches 5 of 6 bugs, with 6 tests and 13 steps.
  The smaller suite catches the same, with 2 tests and 4 steps.

  Keep (2):
    test_zero  catches 2 bugs  dropping it loses #1
    test_five  catches 4 bugs  dropping it loses #2 #4 #5

  Redundant (3):
    test_slow  catches the same bugs as test_zero
    test_six   is covered by test_five
    test_idle  catches nothing

  No credit, for failing on the original (1):
    test_wrong  AssertionError: \u{fffd}[2J (checks.py, line 7)

  Bugs that nothing caught (1):
    #6  calc.py:2:24  `9` -> `10` in `return n < 5 or n == 9`

  """

test "the whole report" { expect output_of("lib/calc.py checks.py") == expected_report }

test "the table follows the report" {
  listing = """
    Catches, with equivalent tests merged (4):
      test_slow, test_zero: #1 #3
      test_five: #2 #3 #4 #5
      test_six: #3 #5
      test_idle: nothing

    All bugs (6):
      #1  calc.py:2:10  `n < 5 or n == 9` -> `n < 5 and n == 9` in `return n < 5 or n == 9`
      #2  calc.py:2:10  `n < 5` -> `n <= 5` in `return n < 5 or n == 9`
      #3  calc.py:2:10  `n < 5` -> `n >= 5` in `return n < 5 or n == 9`
      #4  calc.py:2:14  `5` -> `6` in `return n < 5 or n == 9`
      #5  calc.py:2:19  `n == 9` -> `n != 9` in `return n < 5 or n == 9`
      #6  calc.py:2:24  `9` -> `10` in `return n < 5 or n == 9`
    """
  expect output_of("lib/calc.py checks.py --table") == "{expected_report}\n{listing}\n"
}

test "tests may come from several files, and use a helper" {
  output = output_of("lib/calc.py checks.py more.py helper.py")
  expect output.contains("catches 6 of 6 bugs")
  expect output.contains("more.py::test_zero    catches 3 bugs  dropping it loses #1 #6\n")
}

test "a test that needs more steps says which option to raise" {
  expect output_of("lib/calc.py checks.py --steps 2")
    .contains("test_slow   ran out of steps (see --steps)\n")
}

test "a test that hangs or crashes on the original says which it did" {
  hangs = each(true, false)
  Runner.run.answer_next(if hangs { :timed_out } else { :malformed })
  reason = if hangs { "ran out of time (see --timeout)" } else { "crashed Python" }
  expect output_of("calc.py idle.py")
    .ends_with("failing on the original (1):\n  test_idle  {reason}\n")
}

test "a file that crashes Python as it's imported is refused, and not skipped" {
  Runner.list_tests.answer_next(:malformed)
  expect run_with("lib/calc.py checks.py idle.py")
    .refusal()
    .contains("can't import checks.py: it crashed Python")
}

test "the report counts the changes that were left out" {
  output = output_of("cases.py idle.py")
  expect output.contains("catches 0 of 1 bug,")
  expect output.contains("\nLeft out: 1 change that didn't make a valid version.\n")
}

test "a tab in a line of code is shown as a space" {
  expect output_of("tabs.py idle.py").ends_with("`1` -> `2` in `rate = 1 # a b`\n")
}

table Mistake  | arguments: Str          | message: Str {
  missing      | "lost.py checks.py"     | "lost.py: no such file"
  not_python   | "notes.txt checks.py"   | "notes.txt: the name has to end in .py"
  not_utf8     | "latin.py checks.py"    | "latin.py: SyntaxError: invalid or missing"
  same_name    | "lib/calc.py calc.py"   | "two of the files are named calc.py"
  bad_module   | "bad.py checks.py"      | "bad.py: SyntaxError: invalid syntax"
  bad_tests    | "lib/calc.py bad.py"    | "can't import bad.py: "
  wrong_module | "lib/calc.py more.py"   | "No module named 'helper' (more.py, line 1)"
  no_tests     | "lib/calc.py helper.py" | "there are no tests"
}

test "input that can't be used is refused, with the reason" {
  mistake = each(Mistake.all)
  expect run_with(mistake.arguments).refusal().contains(mistake.message)
}

test "a wrong command line exits with 2" {
  expect run_with(each("calc.py", "a.py b.py --steps 0", "a.py b.py --timeout 0s")).exit_code == 2
}

const sums = "def add(x):\n    return x + 5\ndef double(x):\n    return x * 2\n"

test "a tear-down tidies up for the next test" {
  tests = """
    import math, calc
    def test_add():
        math.busy = True
        assert calc.add(20) == 25
    def teardown_function():
        math.busy = False
    def test_double():
        assert not getattr(math, "busy", False)
        assert calc.double(10) == 20
    """
  expected = """
    The full suite catches 4 of 4 bugs, with 2 tests and 6 steps.
    The smaller suite catches the same, with 2 tests and 6 steps.

    Keep (2):
      test_add     catches 2 bugs  dropping it loses #1 #2
      test_double  catches 2 bugs  dropping it loses #3 #4
    """
  expect report_on([("calc.py", sums), ("test_calc.py", tests)]) == expected
}

test "the report warns of a kept test that needs a redundant one" {
  tests = """
    import math, calc
    def test_add():
        math.busy = True
        assert calc.add(20) == 25
    def test_tidy():
        math.busy = False
    def test_double():
        assert not getattr(math, "busy", False)
        assert calc.double(10) == 20
    """
  expected = """
    The full suite catches 4 of 4 bugs, with 3 tests and 5 steps.
    The smaller suite catches the same, with 2 tests and 4 steps.

    Keep (2):
      test_add     catches 2 bugs  dropping it loses #1 #2
      test_double  catches 2 bugs  dropping it loses #3 #4

    Kept, but failing when only the smaller suite runs (1):
      test_double  AssertionError (test_calc.py, line 8)

    Redundant (1):
      test_tidy  catches nothing
    """
  expect report_on([("calc.py", sums), ("test_calc.py", tests)]) == expected
}

test "the report names the rows whose values catch bugs as they're imported" {
  module = """
    class Money:
        def __init__(self, cents):
            if cents < 0:
                raise ValueError("negative")
            self.cents = cents

        def doubled(self):
            return self.cents * 2
    """
  tests = """
    import pytest
    from money import Money

    @pytest.mark.parametrize("money, expected", [
        (Money(5), 10),
        (Money(0), 0),
    ])
    def test_doubled(money, expected):
        assert money.doubled() == expected
    """
  expected = """
    The full suite catches 5 of 5 bugs, with 2 tests and 4 steps.
    The smaller suite catches the same, with 1 test and 2 steps.

    Keep (1):
      test_doubled[money0-10]  catches 5 bugs  dropping it loses #1 #2 #3 #4 #5

    Lines to keep, for what they catch on import (2):
      test_money.py:5  catches #2
      test_money.py:6  catches #1 #3

    Redundant (1):
      test_doubled[money1-0]  is covered by test_doubled[money0-10]; keep its code for test_doubled[money0-10]
    """
  expect report_on([("money.py", module), ("test_money.py", tests)]) == expected
}

test "the report names the line of a class that catches bugs as it's imported" {
  module = """
    class Money:
        def __init__(self, cents):
            if cents < 0:
                raise ValueError("negative")
            self.cents = cents

        def doubled(self):
            return self.cents * 2

    FEE = Money(9)
    """
  tests = """
    import unittest
    from money import Money

    def cents(n):
        return Money(n)

    class TestFive(unittest.TestCase):
        money = cents(5)

        def test_doubled(self):
            self.assertEqual(self.money.doubled(), 10)

    class TestZero(unittest.TestCase):
        money = cents(0)

        def test_doubled(self):
            self.assertEqual(self.money.doubled(), 0)
    """
  expected = """
    The full suite catches 5 of 6 bugs, with 2 tests and 4 steps.
    The smaller suite catches the same, with 1 test and 2 steps.

    Keep (1):
      TestFive::test_doubled  catches 5 bugs  dropping it loses #1 #2 #3 #4 #5

    Lines to keep, for what they catch on import (1):
      test_money.py:14  catches #1 #3

    Redundant (1):
      TestZero::test_doubled  is covered by TestFive::test_doubled

    Bugs that nothing caught (1):
      #6  money.py:10:13  `9` -> `10` in `FEE = Money(9)`
    """
  expect report_on([("money.py", module), ("test_money.py", tests)]) == expected
}

// Python runs in this project's own folder, so src/ stands for the folder of cases.
test "a test that loops over a folder of cases needs a listing" {
  module = """
    def fee(n):
        return 5 if n > 10 else 0
    """
  tests = """
    import glob, os, pathlib
    from fee import fee

    def check(path):
        n, expected = map(int, pathlib.Path(path).read_text().split())
        assert fee(n) == expected

    def test_recorded():
        for path in (pathlib.Path(__file__).parent / "src").glob("*.txt"):
            check(path)

    def test_pattern():
        for path in glob.glob("src/*.txt"):
            check(path)

    def test_listed():
        for name in os.listdir("src"):
            check("src/" + name)

    def test_zero():
        import xml.dom.minidom
        assert fee(0) == 0
    """
  expected = """
    The full suite catches 2 of 5 bugs, with 4 tests and 2 steps.
    The smaller suite catches the same, with 1 test and 2 steps.

    Keep (1):
      test_zero  catches 2 bugs  dropping it loses #3 #5

    No credit, for failing on the original (3):
      test_recorded  needs a folder listing, which isn't available
      test_pattern   needs a folder listing, which isn't available
      test_listed    needs a folder listing, which isn't available

    Bugs that nothing caught (3):
      #1  fee.py:2:12  `5` -> `6` in `return 5 if n > 10 else 0`
      #2  fee.py:2:17  `n > 10` -> `n >= 10` in `return 5 if n > 10 else 0`
      #4  fee.py:2:21  `10` -> `11` in `return 5 if n > 10 else 0`
    """
  expect report_on([("fee.py", module), ("test_fee.py", tests)]) == expected
}

test "a file that lists a folder as it's imported is refused" {
  tests = """
    import glob
    from fee import fee

    PATHS = glob.glob("src/*.txt")

    def test_recorded():
        for path in PATHS:
            n, expected = map(int, open(path).read().split())
            assert fee(n) == expected
    """
  expect run_on([("fee.py", fee), ("test_fee.py", tests)]).refusal()
    == "earn-keep: can't import test_fee.py: it needs a folder listing, which isn't available"
}

test "rows that each fit in the memory all have credit" {
  module = """
    def is_small(n):
        return n < 10
    """
  tests = """
    import pytest
    from size import is_small

    DATA = bytearray(40_000_000)

    @pytest.mark.parametrize("n", range(3, 12))
    def test_small(n):
        assert is_small(DATA[n] + n) == (n < 10)
    """
  expected = """
    The full suite catches 3 of 3 bugs, with 9 tests and 18 steps.
    The smaller suite catches the same, with 1 test and 2 steps.

    Keep (1):
      test_small[10]  catches 3 bugs  dropping it loses #1 #2 #3

    Redundant (8):
      test_small[3]   is covered by test_small[10]; keep its code for test_small[10]
      test_small[4]   catches the same bugs as test_small[3]; keep its code for test_small[10]
      test_small[5]   catches the same bugs as test_small[3]; keep its code for test_small[10]
      test_small[6]   catches the same bugs as test_small[3]; keep its code for test_small[10]
      test_small[7]   catches the same bugs as test_small[3]; keep its code for test_small[10]
      test_small[8]   catches the same bugs as test_small[3]; keep its code for test_small[10]
      test_small[9]   catches the same bugs as test_small[3]; keep its code for test_small[10]
      test_small[11]  catches the same bugs as test_small[3]; keep its code for test_small[10]
    """
  expect report_on([("size.py", module), ("test_size.py", tests)], ["--memory", "200"]) == expected
}

test "what a set-up made doesn't count against later tests, but a test can need too much" {
  module = """
    def is_small(n):
        return n < 10
    """
  tests = """
    import unittest
    from size import is_small

    class Check:
        def setUp(self):
            self.data = bytearray(40_000_000)

        def test_small(self):
            self.assertEqual(is_small(self.data[0] + self.n), self.n < 10)

    class Test3(Check, unittest.TestCase):
        n = 3

    class Test4(Check, unittest.TestCase):
        n = 4

    class Test5(Check, unittest.TestCase):
        n = 5

    class Test6(Check, unittest.TestCase):
        n = 6

    class Test7(Check, unittest.TestCase):
        n = 7

    class Test8(Check, unittest.TestCase):
        n = 8

    class Test9(Check, unittest.TestCase):
        n = 9

    class Test10(Check, unittest.TestCase):
        n = 10

    def test_huge():
        assert is_small(bytearray(400_000_000)[0])
    """
  expected = """
    The full suite catches 3 of 3 bugs, with 9 tests and 24 steps.
    The smaller suite catches the same, with 1 test and 3 steps.

    Keep (1):
      Test10::test_small  catches 3 bugs  dropping it loses #1 #2 #3

    Redundant (7):
      Test3::test_small  is covered by Test10::test_small; keep its code for Test10::test_small
      Test4::test_small  catches the same bugs as Test3::test_small; keep its code for Test10::test_small
      Test5::test_small  catches the same bugs as Test3::test_small; keep its code for Test10::test_small
      Test6::test_small  catches the same bugs as Test3::test_small; keep its code for Test10::test_small
      Test7::test_small  catches the same bugs as Test3::test_small; keep its code for Test10::test_small
      Test8::test_small  catches the same bugs as Test3::test_small; keep its code for Test10::test_small
      Test9::test_small  catches the same bugs as Test3::test_small; keep its code for Test10::test_small

    No credit, for failing on the original (1):
      test_huge  MemoryError (test_size.py, line 36)
    """
  expect report_on([("size.py", module), ("test_size.py", tests)], ["--memory", "200"]) == expected
}

test "a test that records warnings sees a deprecation" {
  module = """
    import warnings

    def fee(n, old=False):
        if old:
            warnings.warn("old is going", DeprecationWarning)
        return n
    """
  tests = """
    import unittest, warnings
    from fee import fee

    class TestFee(unittest.TestCase):
        def test_no_warning(self):
            with warnings.catch_warnings(record=True) as seen:
                fee(3)
            self.assertEqual(seen, [])

        def test_unwatched(self):
            self.assertEqual(fee(3, old=True), 3)

        def test_warning(self):
            with warnings.catch_warnings(record=True) as seen:
                fee(3, old=True)
            self.assertEqual(len(seen), 1)
    """
  expected = """
    The full suite catches 1 of 1 bug, with 3 tests and 6 steps.
    The smaller suite catches the same, with 1 test and 2 steps.

    Keep (1):
      TestFee::test_no_warning  catches 1 bug  dropping it loses #1

    Redundant (2):
      TestFee::test_unwatched  catches nothing
      TestFee::test_warning    catches nothing
    """
  expect report_on([("fee.py", module), ("test_fee.py", tests)]) == expected
}

test "a module may be named warnings" {
  tests = "import warnings\ndef test_level(): assert warnings.LEVEL == 2"
  expect report_on([("warnings.py", "LEVEL = 2"), ("test_it.py", tests)]).contains("1 of 1 bug")
}
