// Tests of the set-ups and tear-downs around a test function.
import ./helpers/command { fee, report_on }
import ./helpers/samples { Sample, budget, outcomes, summary }
import ./runner { Test }

// A made-up test, or one of the functions around it. It takes its steps, notes its name, and then
// does its deed.
data Part { steps: Steps, deed: Deed, takes_argument: Bool }
type Deed = returns | raises | skips | loops | loops_quietly
type Steps = Int where it == 1 or it == 50 or it == 100

fn Part.source(self, name: Str, argument: Str) -> Text {
  deed = match @deed {
    :returns => "pass"
    :raises => "raise KeyError('{name}')"
    :skips => "import unittest; raise unittest.SkipTest('{name}')"
    :loops => "while True: pass"
    :loops_quietly => "with contextlib.suppress(BaseException): any(0 for _ in iter(int, 1))"
  }

  takes_one = @takes_argument and argument != ""
  """
    def {name}({if takes_one { "given" } else { "" }}):
      {if takes_one { "assert given is {argument}" } else { "" }}
      for _ in range({@steps - 1}): pass
      math.noted += '{name} '
      {deed}

    """
}

// What README.md's rules for set-ups say of one run. A trouble is worded as `summary` words it.
type Model { noted: Text = "", troubles: List<Text> = [], steps: Int = 0 }

// Returns whether the part went well, as one that's absent does.
fn Model.run(edit self, name: Str, part: Part?) -> Bool {
  some(present) = part else return true
  @steps += present.steps
  if @steps <= budget.steps { @noted.add("{name} ") }
  if present.deed is :loops | :loops_quietly { @steps += budget.steps }

  if @steps > budget.steps {
    @troubles.push("out of steps")
  } else if present.deed is :raises {
    @troubles.push("failed: KeyError: '{name}'")
  } else if present.deed is :skips {
    @troubles.push("not run: unittest.case.SkipTest: {name}")
  } else {
    return true
  }

  false
}

// The parts are setup_module, setup_function, teardown_function and teardown_module.
fn expect_as_modeled(around: [Part?; 4], test: Part) {
  var model = Model {}, counted = 0
  if model.run("setup_module", around[0]) {
    model.steps = 0
    if model.run("setup_function", around[1]) {
      _ = model.run("test", test)
      if model.steps > budget.steps { model.steps = 0 }
      _ = model.run("teardown_function", around[2])
    }

    counted = replace(edit model.steps, 0)
    _ = model.run("teardown_module", around[3])
  }

  var checks = "import contextlib, math, sys\nmath.noted = ''\n" + test.source("test", "")
  for at, name in ["setup_module", "setup_function", "teardown_function", "teardown_module"] {
    argument = if name.ends_with("module") { "sys.modules['checks']" } else { "test" }
    if around[at] is some(part) { checks.add(part.source(name, argument)) }
  }

  // This runs next, and is in a file that has no set-up.
  reader = "import math\ndef test(): raise KeyError(math.noted)"
  tests = [1, 0].map(module => Test { module, name: "test" })
  [ran, :failed(noted, none)] =
    Sample { calc: reader, checks }.run(tests) else panic("it should run")
  expect summary(ran) == (model.troubles.first() else "passed in {counted}")
  expect noted == "KeyError: '{model.noted}' (calc.py, line 2)"
}

test "a test and the functions around it run as the rules say" (around: [Part?; 4], test: Part) {
  set_time_limit(120s)  // Each run starts a process.
  expect_as_modeled(around, test)
}

// Drawn parts seldom all go well, so the later ones would seldom be reached.
test "the rules hold for each deed of a test, with each deed of a tear-down" {
  sound = Part { steps: 50, deed: :returns, takes_argument: true }
  first = Part { steps: 1, deed: each(Deed.all), takes_argument: false }
  second = Part { steps: 50, deed: each(Deed.all), takes_argument: true }
  light = Part { ..sound, steps: 1 }
  expect_as_modeled(each([sound, light, second, sound], [sound, light, sound, second]), first)
}

test "setUpModule and tearDownModule each take the place of the other name" {
  (first, second) = each(("setUpModule", "setup_module"), ("tearDownModule", "teardown_module"))
  checks = "def {first}(): pass\ndef {second}(): assert False\ndef test(): pass"
  expect outcomes("", checks) == [:passed(1)]

  mixed = "def setUpModule(): pass\ndef teardown_module(): 1 / 0\ndef test(): pass"
  expect outcomes("", mixed)
    == [:failed("ZeroDivisionError: division by zero (checks.py, line 2)", none)]
}

test "a set-up is only called if the test's file defines or imports it" {
  calc = "def setup_module(): raise KeyError"
  expect outcomes(calc, "import calc\nsetup_function = None\ndef test(): pass") == [:passed(1)]
  expect outcomes(calc, "from calc import setup_module\ndef test(): pass")
    == [:failed("KeyError (calc.py, line 1)", none)]
}

test "a set-up gets its argument if it can take one, however it's made" {
  setup = each(
    "def setup_function(given=None): seen.add(given)",
    "@mock.patch('os.sep', '')\ndef setup_function(given): seen.add(given)",
    "@mock.patch('os.sep', '')\ndef setup_function(): seen.add(test)",
    "@functools.wraps(lambda given: 0)\ndef setup_function(): seen.add(test)",
    "setup_function = functools.partial(lambda to, given: to.add(given), seen)",
    "class A:\n def set_up(self): seen.add(test)\nsetup_function = A().set_up",
  )
  checks = """
    import functools
    from unittest import mock
    seen = set()
    def test(): assert seen == \{test}
    teardown_function = \{}.clear
    {setup}
    """
  expect outcomes("", checks) is [:passed(2)]
}

test "a test doesn't pass if the body of its set-up or tear-down wouldn't run" {
  name = each("setup_module", "setup_function", "teardown_function", "tearDownModule")
  definition = each("async def {name}(): pass", "def {name}(): yield")
  expect outcomes("", "{definition}\ndef test(): pass")
    == [:not_run("only a plain function can be run as {name}")]
}

test "what a set-up does to decimal and the environment lasts until its tear-down" {
  checks = """
    import decimal, os
    def setup_module(): decimal.setcontext(decimal.Context(prec=3)); os.environ["A"] = "1"
    def test(): assert decimal.getcontext().prec == 3 and os.environ["A"] == "1"
    teardown_module = test
    """
  expect outcomes("", checks) == [:passed(1)]
}

test "a failure is described as it was before the tear-down" {
  checks = "cases = [1]\ndef test(): assert False, cases\ndef teardown_function(): cases.clear()"
  expect outcomes("", checks) == [:failed("AssertionError: [1] (checks.py, line 2)", none)]
}

test "a test that fails while a built-in is patched is still described and torn down" {
  name = each("len", "list", "reversed", "isinstance", "getattr", "str", "type", "max", "open")
  checks = """
    import builtins
    usual = {name}
    def setup_function(): builtins.{name} = None
    def teardown_function(): builtins.{name} = usual
    def test_a(): raise KeyError(1)
    def test_b(): pass
    """
  expect outcomes("", checks) == [:failed("KeyError: 1 (checks.py, line 5)", none), :passed(3)]
}

test "a test that needs its set-up is run with it" {
  tests = """
    import fee
    CASES = []
    def setup_module():
        CASES.extend([(10, 0), (11, 16)])
    def test_cases():
        for x, y in CASES:
            assert fee.fee(x) == y
    def test_one():
        assert fee.fee(20) == 25
    """
  expected = """
    The full suite catches 6 of 6 bugs, with 2 tests and 7 steps.
    The smaller suite catches the same, with 1 test and 5 steps.

    Keep (1):
      test_cases  catches 6 bugs  dropping it loses #1 #2 #3 #4 #5 #6

    Redundant (1):
      test_one  is covered by test_cases
    """
  expect report_on([("fee.py", fee), ("test_fee.py", tests)]) == expected
}

test "a check in a tear-down catches bugs for each test" {
  tests = """
    import fee
    WANT = \{"test_low": 0, "test_high": 25}
    def setup_function(function):
        global want
        want = WANT[function.__name__]
    def teardown_function():
        assert got == want
    def test_low():
        global got
        got = fee.fee(10)
    def test_high():
        global got
        got = fee.fee(20)
    """
  expected = """
    The full suite catches 5 of 6 bugs, with 2 tests and 8 steps.
    The smaller suite catches the same, with 2 tests and 8 steps.

    Keep (2):
      test_low   catches 3 bugs  dropping it loses #3 #6
      test_high  catches 3 bugs  dropping it loses #1 #2

    Bugs that nothing caught (1):
      #5  fee.py:2:25  `10` -> `11` in `return x + 5 if x > 10 else 0`
    """
  expect report_on([("fee.py", fee), ("test_fee.py", tests)]) == expected
}

test "the first thing to go wrong around a test is why it has no credit" {
  tests = """
    import fee, unittest
    def setup_function(function):
        if function is test_broken:
            raise ValueError("no rates")
        if function is test_skipped:
            raise unittest.SkipTest("not today")
    def teardown_function(function):
        if function is not test_sound:
            raise KeyError("left over")
    def test_broken():
        assert fee.fee(10) == 0
    def test_skipped():
        assert fee.fee(11) == 16
    def test_untidy():
        assert fee.fee(11) == 16
    def test_wrong():
        assert fee.fee(11) == 17
    def test_sound():
        assert fee.fee(20) == 25
    """
  expected = """
    The full suite catches 3 of 6 bugs, with 5 tests and 4 steps.
    The smaller suite catches the same, with 1 test and 4 steps.

    Keep (1):
      test_sound  catches 3 bugs  dropping it loses #1 #2 #4

    No credit, for failing on the original (4):
      test_broken   ValueError: no rates (test_fee.py, line 4)
      test_skipped  unittest.case.SkipTest: not today (test_fee.py, line 6)
      test_untidy   KeyError: 'left over' (test_fee.py, line 9)
      test_wrong    AssertionError (test_fee.py, line 17)

    Bugs that nothing caught (3):
      #3  fee.py:2:21  `x > 10` -> `x >= 10` in `return x + 5 if x > 10 else 0`
      #5  fee.py:2:25  `10` -> `11` in `return x + 5 if x > 10 else 0`
      #6  fee.py:2:33  `0` -> `1` in `return x + 5 if x > 10 else 0`
    """
  expect report_on([("fee.py", fee), ("test_fee.py", tests)]) == expected
}

test "a file's outer set-up and tear-down have their own steps, and only serve its tests" {
  test_a = """
    import fee
    def setUpModule():
        global fees
        fees = [fee.fee(x) for x in (9, 10)]
    def tearDownModule():
        assert [fee.fee(x) for x in (12, 13)] == [17, 18]
    def test_low():
        assert fees == [0, 0]
    """
  test_b = """
    import fee
    def test_edge():
        assert fee.fee(11) > 0
    """
  expected = """
    The full suite catches 6 of 6 bugs, with 2 tests and 3 steps.
    The smaller suite catches the same, with 2 tests and 3 steps.

    Keep (2):
      test_a.py::test_low   catches 5 bugs  dropping it loses #1 #2 #3 #6
      test_b.py::test_edge  catches 2 bugs  dropping it loses #5
    """
  expect report_on(
    [("fee.py", fee), ("test_a.py", test_a), ("test_b.py", test_b)],
    ["--steps", "5"],
  ) == expected
}

test "a bug that keeps a tear-down from ending is caught" {
  tests = """
    import fee
    def teardown_function():
        while fee.fee(10) != 0:
            pass
    def test_high():
        assert fee.fee(20) == 25
    """
  expected = """
    The full suite catches 5 of 6 bugs, with 1 test and 4 steps.
    The smaller suite catches the same, with 1 test and 4 steps.

    Keep (1):
      test_high  catches 5 bugs  dropping it loses #1 #2 #3 #4 #6

    Bugs that nothing caught (1):
      #5  fee.py:2:25  `10` -> `11` in `return x + 5 if x > 10 else 0`
    """
  expect report_on([("fee.py", fee), ("test_fee.py", tests)]) == expected
}
