// Tests of the command line, and of the report's layout. The other subjects each have a file.
import ./helpers/command { Finished, disk_with, report_on, run_command, run_on }
import ./runner { Runner }

const calc = "def is_small(n):\n  return n < 5 or n == 9\n"

const checks = """
  from calc import is_small
  def test_slow(): assert all(is_small(n) for n in [0, 1])
  def test_zero(): assert is_small(0)
  def test_five(): assert not is_small(5)
  def test_six(): assert not is_small(6)
  def test_idle(): print(is_small(1))
  def test_wrong(): assert is_small(7), '\\x1b[2J'
  """

// Runs the command beside these files.
fn run_with(arguments: Str) -> Finished {
  var disk = disk_with([
    ("lib/calc.py", calc),
    ("checks.py", checks),
    ("more.py", "from helper import nine\ndef test_zero(): assert nine()"),
    ("helper.py", "import calc\ndef nine(): return calc.is_small(9)"),
    ("calc.py", ""),
    ("bad.py", "def f(:"),
    ("cases.py", "match 'a':\n  case \{1: b, 2: c}: pass"),
    ("tabs.py", "rate = 1\t# a\tb"),
    ("idle.py", "def test_idle(): pass"),
  ])
  disk.files["latin.py"] = [0xa3]
  run_command(disk, arguments.words().map(word => "{word}"))
}

fn output_of(arguments: Str) -> Text {
  finished = run_with(arguments)
  expect finished.exit_code == 0
  finished.output
}

const expected_report = """
  The full suite catches 5 of 6 bugs, with 6 tests and 13 steps.
  The smaller suite catches the same, with 2 tests and 4 steps.

  Keep (2):
    test_zero  catches 2 bugs  dropping it loses #1
    test_five  catches 4 bugs  dropping it loses #2 #4 #5

  Redundant (3):
    test_slow  catches the same bugs as test_zero
    test_six   is covered by test_five
    test_idle  catches nothing

  No credit, for failing on the original (1):
    test_wrong  AssertionError: \u{fffd}[2J (checks.py, line 7)

  Bugs that nothing caught (1):
    #6  calc.py:2:24  `9` -> `10` in `return n < 5 or n == 9`

  """

test "the whole report" { expect output_of("lib/calc.py checks.py") == expected_report }

test "the table follows the report" {
  listing = """
    Catches, with equivalent tests merged (4):
      test_slow, test_zero: #1 #3
      test_five: #2 #3 #4 #5
      test_six: #3 #5
      test_idle: nothing

    All bugs (6):
      #1  calc.py:2:10  `n < 5 or n == 9` -> `n < 5 and n == 9` in `return n < 5 or n == 9`
      #2  calc.py:2:10  `n < 5` -> `n <= 5` in `return n < 5 or n == 9`
      #3  calc.py:2:10  `n < 5` -> `n >= 5` in `return n < 5 or n == 9`
      #4  calc.py:2:14  `5` -> `6` in `return n < 5 or n == 9`
      #5  calc.py:2:19  `n == 9` -> `n != 9` in `return n < 5 or n == 9`
      #6  calc.py:2:24  `9` -> `10` in `return n < 5 or n == 9`
    """
  expect output_of("lib/calc.py checks.py --table") == "{expected_report}\n{listing}\n"
}

test "tests may come from several files, and use a helper" {
  output = output_of("lib/calc.py checks.py more.py helper.py")
  expect output.contains("catches 6 of 6 bugs")
  expect output.contains("more.py::test_zero    catches 3 bugs  dropping it loses #1 #6\n")
}

test "a test that needs more steps says which option to raise" {
  expect output_of("lib/calc.py checks.py --steps 2")
    .contains("test_slow   ran out of steps (see --steps)\n")
}

test "a test that hangs or crashes on the original says which it did" {
  hangs = each(true, false)
  Runner.run.answer_next(if hangs { :timed_out } else { :malformed })
  reason = if hangs { "ran out of time (see --timeout)" } else { "crashed Python" }
  expect output_of("calc.py idle.py")
    .ends_with("failing on the original (1):\n  test_idle  {reason}\n")
}

test "a file that crashes Python as it's imported is refused, and not skipped" {
  Runner.list_tests.answer_next(:malformed)
  expect run_with("lib/calc.py checks.py idle.py")
    .refusal()
    .contains("can't import checks.py: it crashed Python")
}

test "the report counts the changes that were left out" {
  output = output_of("cases.py idle.py")
  expect output.contains("catches 0 of 1 bug,")
  expect output.contains("\nLeft out: 1 change that didn't make a valid version.\n")
}

test "a tab in a line of code is shown as a space" {
  expect output_of("tabs.py idle.py").ends_with("`1` -> `2` in `rate = 1 # a b`\n")
}

table Mistake  | arguments: Str          | message: Str {
  missing      | "lost.py checks.py"     | "lost.py: no such file"
  not_python   | "notes.txt checks.py"   | "notes.txt: the name has to end in .py"
  not_utf8     | "latin.py checks.py"    | "latin.py: SyntaxError: invalid or missing"
  same_name    | "lib/calc.py calc.py"   | "two of the files are named calc.py"
  bad_module   | "bad.py checks.py"      | "bad.py: SyntaxError: invalid syntax"
  bad_tests    | "lib/calc.py bad.py"    | "can't import bad.py: "
  wrong_module | "lib/calc.py more.py"   | "No module named 'helper' (more.py, line 1)"
  no_tests     | "lib/calc.py helper.py" | "there are no tests"
}

test "input that can't be used is refused, with the reason" {
  mistake = each(Mistake.all)
  expect run_with(mistake.arguments).refusal().contains(mistake.message)
}

test "a wrong command line exits with 2" {
  expect run_with(each("calc.py", "a.py b.py --steps 0", "a.py b.py --timeout 0s")).exit_code == 2
}

test "a script's own block isn't altered, and a bug that never ends is caught" {
  module = """
    def boxes(n):
        count = 0
        while n > 0:
            n -= 6
            count += 1
        return max(count, 1)

    if __name__ == "__main__":
        print(boxes(7) + 1)
    """
  tests = """
    from boxes import boxes

    def test_seven():
        assert boxes(7) == 2

    def test_none():
        assert boxes(0) == 1
    """
  expected = """
    The full suite catches 9 of 10 bugs, with 2 tests and 6 steps.
    The smaller suite catches the same, with 2 tests and 6 steps.

    Keep (2):
      test_seven  catches 8 bugs  dropping it loses #1 #4 #5 #6 #7 #8
      test_none   catches 3 bugs  dropping it loses #10

    Bugs that nothing caught (1):
      #2  boxes.py:3:11  `n > 0` -> `n >= 0` in `while n > 0:`
    """
  expect report_on([("boxes.py", module), ("test_boxes.py", tests)]) == expected
}

test "a change that would repeat a pattern's key is left out" {
  module = """
    def price(order):
        match order:
            case \{1: small, 2: large}:
                return small + large
    """
  tests = """
    from price import price

    def test_both():
        assert price(\{1: 5, 2: 7}) == 12
    """
  expected = """
    The full suite catches 2 of 2 bugs, with 1 test and 2 steps.
    The smaller suite catches the same, with 1 test and 2 steps.
    Left out: 1 change that didn't make a valid version.

    Keep (1):
      test_both  catches 2 bugs  dropping it loses #1 #2
    """
  expect report_on([("price.py", module), ("test_price.py", tests)]) == expected
}

test "files are known by their paths, but the report only shows their names" {
  module = """
    def fee(n):
        return n * 2
    """
  tests = """
    from fee import fee

    def test_double():
        assert __file__ == "tests/test_fee.py"
        assert fee(3) == 6

    def test_wrong():
        assert fee(3) == 9
    """
  retired = """
    import pytest

    pytest.skip("retired", allow_module_level=True)

    def test_old():
        pass
    """
  expected = """
    The full suite catches 2 of 2 bugs, with 3 tests and 2 steps.
    The smaller suite catches the same, with 1 test and 2 steps.

    Keep (1):
      test_fee.py::test_double  catches 2 bugs  dropping it loses #1 #2

    No credit, for failing on the original (2):
      test_fee.py::test_wrong    AssertionError (test_fee.py, line 8)
      test_old.py::(whole file)  Skipped: retired (test_old.py, line 3)
    """
  expect report_on([
    ("src/fee.py", module),
    ("tests/test_fee.py", tests),
    ("tests/test_old.py", retired),
  ]) == expected
}

test "a file that runs out of steps as it's imported is refused" {
  expect run_on([("calc.py", ""), ("t.py", "while True: pass")]).refusal()
    == "earn-keep: can't import t.py: stet_glue.OutOfSteps: the step limit was reached (t.py, line 1)"
}
