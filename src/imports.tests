// Tests of the lines that catch bugs as a file is imported.
import random
import ./helpers/command { report_on }

// Each bug makes one flag true. `check` then raises, and `spin` runs out of steps.
const calc = """
  F0 = False; F1 = False; F2 = False; ONLY_MAIN = False; ONLY_OTHER = False
  def check(flag):
    if flag: raise ValueError
  def spin(flag):
    while flag: pass
  def spin_quietly(flag):
    try: spin(flag)
    except BaseException: pass

  """

// The ways to work a value out on import. HERE marks the line that should be named.
const forms: List<Text> = [
  "VALUE HERE",
  "x = [\n  None,\n  VALUE, HERE\n]",
  "class A:\n  class B:\n    x = VALUE HERE",
  "def f(\n  x=VALUE, HERE\n): pass",
  "def f():\n  VALUE\nf() HERE",
  "f = lambda: VALUE\nf() HERE",
  "def f():\n  class A:\n    x = [VALUE for _ in 'a']\nf() HERE",
  "class A:\n  def __init__(self): VALUE\nA() HERE",
  "x = [\n  VALUE HERE\n  for _ in 'a'\n]",
  "x = list(\n  VALUE HERE\n  for _ in 'a'\n)",
  "try:\n  VALUE HERE\nfinally:\n  pass",
  "exec('VALUE') HERE",
]

type File = calc | other | main | helper  // This is their order on the command line.
type Call = check | spin | spin_quietly
data Use { file: File, form: Int, call: Call, bug: Int }

// Each call gets this form in main.py, and three more uses are drawn, which may come before it.
fn uses_around(form: Int, seed: Int) -> List<Use> {
  var rng = random.new(seed)
  var uses = List.filled_by(3, bug => Use { file: :main, form, call: Call.all[bug], bug })
  for _ in 0..3 {
    (file, call) = (File.all[rng.below(4)], Call.all[rng.below(3)])
    uses.push(Use { file, form: rng.below(forms.size), call, bug: rng.below(3) })
  }

  rng.shuffle(edit uses)
  uses
}

fn report_on_sources(sources: [Text]) -> Text {
  report_on(File.all.map(file => ("{file.name}.py", sources[Int(file)])), [
    "--steps", "100", "--timeout", "30s",
  ])
}

// Returns the rows of the section, with single spaces.
fn lines_to_keep(report: Str) -> List<Text> {
  (_, some(rest)) = report.cut_text("\nLines to keep, for what they catch on import") else return []
  rest.cut_text("\n\n").0.lines()[1..].map(row => row.words().list().join(" "))
}

test "the report names just the lines on which a kept test's imports catch a bug" {
  set_time_limit(120s)  // Each run starts some twenty processes, so there are few draws.
  (form, is_other_kept) = (each(0..forms.size), each(false, true))
  uses = uses_around(form, seed: 2 * form + Int(is_other_kept))
  start = "from calc import *\nimport helper\n"
  var sources: List<Text> = [calc, start, start, "from calc import *\n"], lines = List<Int>()
  for each in uses {
    edit source = sources[Int(each.file)]
    source.add(forms[each.form].replace("VALUE", "{each.call.name}(F{each.bug})") + "\n")
    lines.push(source.cut_text(" HERE").0.lines().size)
    source = source.replace(" HERE", "")
  }

  sources[Int(File.main)].add("def test(): assert not (F0 or F1 or F2 or ONLY_MAIN)")
  sources[Int(File.other)].add("def test(): assert not (ONLY_OTHER and {Int(is_other_kept)})")

  // Each kept test meets a bug at its first use, in the order in which its files are imported.
  var expected = Set<Int>()
  for own in [File.main, File.other].first_items(if is_other_kept { 2 } else { 1 }) {
    for bug in 0..3 {
      met = [File.calc, File.helper, own].filter_map(
        file => uses.find_where(each => each.file == file and each.bug == bug)
      )
      if met.first() is some(at) and uses[at].file is not :calc { expected.add(at) }
    }
  }

  rows = expected.keys()
    .sorted_by(at => (Int(uses[at].file), at))
    .map(at => "{uses[at].file.name}.py:{lines[at]} catches #{uses[at].bug + 1}")
  expect lines_to_keep(report_on_sources(sources)) == rows
}

test "a line is named if its file is imported late, or if it makes a test's rows" {
  (main, helper, rows) = each(
    ("def test(): import helper", "check(F0)", "helper.py:2 catches #1"),
    ("def test():\n class A: check(F0)", "", ""),
    ("later = (check(F0) for _ in 'a')\ndef test(): list(later)", "", ""),
    (
      "import pytest\n@pytest.mark.parametrize('x', (check(F0) for _ in 'a'))\ndef test(x): pass",
      "",
      "main.py:3 catches #1",
    ),
  )
  start = "from calc import *\n"
  expect lines_to_keep(report_on_sources([calc, "", start + main, start + helper])).join("\n")
    == rows
}

test "a line isn't named if it only fails in the mess that another test left" {
  other = "import calc, math\ndef test(): math.mess = calc.F0"
  main = "import calc, math\nassert not getattr(math, 'mess', 0)\ndef test(): assert not calc.F0"
  text = report_on_sources([calc, other, main, ""])
  expect text.contains("main.py::test  catches 1 bug") and lines_to_keep(text).is_empty()
}

test "the report names the rows whose values catch bugs as they're imported" {
  module = """
    class Money:
        def __init__(self, cents):
            if cents < 0:
                raise ValueError("negative")
            self.cents = cents

        def doubled(self):
            return self.cents * 2
    """
  tests = """
    import pytest
    from money import Money

    @pytest.mark.parametrize("money, expected", [
        (Money(5), 10),
        (Money(0), 0),
    ])
    def test_doubled(money, expected):
        assert money.doubled() == expected
    """
  expected = """
    The full suite catches 5 of 5 bugs, with 2 tests and 4 steps.
    The smaller suite catches the same, with 1 test and 2 steps.

    Keep (1):
      test_doubled[money0-10]  catches 5 bugs  dropping it loses #1 #2 #3 #4 #5

    Lines to keep, for what they catch on import (2):
      test_money.py:5  catches #2
      test_money.py:6  catches #1 #3

    Redundant (1):
      test_doubled[money1-0]  is covered by test_doubled[money0-10]; keep its code for test_doubled[money0-10]
    """
  expect report_on([("money.py", module), ("test_money.py", tests)]) == expected
}

test "the report names the line of a class that catches bugs as it's imported" {
  module = """
    class Money:
        def __init__(self, cents):
            if cents < 0:
                raise ValueError("negative")
            self.cents = cents

        def doubled(self):
            return self.cents * 2

    FEE = Money(9)
    """
  tests = """
    import unittest
    from money import Money

    def cents(n):
        return Money(n)

    class TestFive(unittest.TestCase):
        money = cents(5)

        def test_doubled(self):
            self.assertEqual(self.money.doubled(), 10)

    class TestZero(unittest.TestCase):
        money = cents(0)

        def test_doubled(self):
            self.assertEqual(self.money.doubled(), 0)
    """
  expected = """
    The full suite catches 5 of 6 bugs, with 2 tests and 4 steps.
    The smaller suite catches the same, with 1 test and 2 steps.

    Keep (1):
      TestFive::test_doubled  catches 5 bugs  dropping it loses #1 #2 #3 #4 #5

    Lines to keep, for what they catch on import (1):
      test_money.py:14  catches #1 #3

    Redundant (1):
      TestZero::test_doubled  is covered by TestFive::test_doubled

    Bugs that nothing caught (1):
      #6  money.py:10:13  `9` -> `10` in `FEE = Money(9)`
    """
  expect report_on([("money.py", module), ("test_money.py", tests)]) == expected
}

test "the report names a line that runs out of steps as it's imported" {
  module = """
    def wrap(day):
        while day > 7:
            day -= 7
        return day
    """
  tests = """
    from days import wrap

    EIGHTH = wrap(8)

    def test_eighth():
        assert EIGHTH == 1
    """
  expected = """
    The full suite catches 4 of 5 bugs, with 1 test and 1 step.
    The smaller suite catches the same, with 1 test and 1 step.

    Keep (1):
      test_eighth  catches 4 bugs  dropping it loses #2 #3 #4 #5

    Lines to keep, for what they catch on import (1):
      test_days.py:3  catches #4

    Bugs that nothing caught (1):
      #1  days.py:2:11  `day > 7` -> `day >= 7` in `while day > 7:`
    """
  expect report_on([("days.py", module), ("test_days.py", tests)]) == expected
}
