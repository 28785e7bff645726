import ./helpers/samples { Sample, budget, outcomes, summary }

// Runs one test, which has this body.
fn outcome(body: Str) -> Outcome {
  outcomes("", "def test():\n " + body.replace("\n", "\n "))[0]
}

test "tests are found in order, without helpers or what was imported" {
  checks = """
    from calc import *
    from unittest import TestCase
    test_data = [1]
    def test_b(): pass
    def helper(): pass
    def test_a(): pass
    class TestSums:
      def test_c(self): pass
    """
  tests = Sample { calc: "def test_prime(n): pass", checks }.tests()
  expect tests.map(test => test.title()) == ["test_b", "test_a", "TestSums::test_c"]
}

test "a test file that can't be imported says why" {
  expect Runner.list_tests(Sample { checks: "\nimport lost" }.modules(), 1, budget)
      is :failed(error)
    and error.message.ends_with("No module named 'lost' (checks.py, line 2)")
}

test "any exception fails a test" {
  expect outcome("assert 1 == 2, 'no'") == :failed("AssertionError: no (checks.py, line 2)")
  expect outcome("raise SystemExit(0)") == :failed("SystemExit: 0 (checks.py, line 2)")
  expect outcome(`raise OSError('a\n\ud800')`) == :failed(`OSError: a \ud800 (checks.py, line 2)`)
}

test "a test whose body wouldn't run doesn't pass" {
  refused = Outcome.not_run("only a plain function can be run as a test")
  checks = """
    async def test_a(): pass
    def test_b(): yield
    class TestC:
      async def test_a(self): pass
      def test_b(self): yield
    """
  expect outcomes("", checks) == [refused, refused, refused, refused]
}

test "each call and each turn of a loop is a step" {
  expect outcome("'Doc'\nassert test.__doc__ == 'Doc'") == :passed(1)
  expect outcome("assert [(lambda: 0)() for _ in 'abc' if False] == []") == :passed(4)
  expect outcome("assert (lambda: 0)() == 0") == :passed(2)
  expect outcome("for _ in range(99): pass") == :passed(100)
  expect outcome("for _ in range(100): pass") == :out_of_steps
}

test "no endless loop gets past the step limit" {
  expect outcome(
    each(
      "while True: pass",
      "while True: 1",
      "test()",
      "sum(1 for _ in iter(int, 1))",
      "sum(map(lambda n: n, iter(int, 1)))",
      "while True:\n try: test()\n except: pass",
      "try: test()\nexcept BaseException: pass",
    )
  ) == :out_of_steps
}

test "no test sees an environment variable that an earlier one set or removed" {
  checks = """
    import os
    def check():
        assert "FAST" not in os.environ and "PATH" in os.environ
        os.environ["FAST"] = "1"
        del os.environ["PATH"]
    def test_a(): check()
    def test_b(): check(); os.environ = \{}
    def test_c(): check()
    """
  expect outcomes("", checks) == [:passed(2), :passed(2), :passed(2)]
}

test "no test sees what an earlier one did to the module, to decimal or to random" {
  checks = """
    import calc, decimal, random
    def check():
        calc.seen.append(random.random())
        decimal.getcontext().prec -= 1
        assert calc.seen == [random.Random(0).random()] and decimal.getcontext().prec == 27
    def test_a(): check()
    def test_b(): check()
    """
  expect outcomes("seen = []", checks) == [:passed(2), :passed(2)]
}

test "a test can't write a file, or take all the memory" {
  expect outcome("open('planted', 'w')") is :failed(denied)
    and denied.starts_with("PermissionError")
  expect outcome("[0] * 10**8") == :failed("MemoryError (checks.py, line 2)")
}

test "a test can be run with two sources in one process" {
  checks = """
    import calc, math
    def test():
        math.seen = getattr(math, "seen", "") + calc.letter
        assert math.seen == "a", math.seen
    """
  test = Test { module: 1, name: "test" }
  modules = Sample { calc: "letter = 'a'", checks }.modules()
  expect Runner.run_twice(modules, test, "letter = 'b'", budget)
    == :ok((:passed(1), :failed("AssertionError: ab (checks.py, line 4)")))
}

test "a run that's out of time still answers for its first test" {
  sample = Sample { checks: "def test_a(): pass\ndef test_b(): pass" }
  expect sample.run(sample.tests(), pause_after: 0s) == [:passed(1)]
}

test "an import inside a test doesn't use up the test's steps" {
  checks = "def test():\n import calc\n for _ in range(60): pass"
  expect outcomes("for _ in range(60): pass", checks) == [:passed(61)]
}

test "importing and testing each have the whole step limit, wherever the import is" {
  checks = each(
    "import calc\ndef test():\n WORK",
    "def test():\n import calc\n WORK",
    "def test():\n WORK\n from calc import __name__",
    "def test():\n try: import calc\n except BaseException: pass\n WORK",
    "import calc, importlib\ndef test():\n WORK\n importlib.reload(calc)",
  )
  (to_import, to_test) = each((0, 0), (100, 99), (101, 0), (100, 100))
  sample = Sample {
    calc: "for _ in range({to_import}): pass",
    checks: checks.replace("WORK", "for _ in range({to_test}): pass"),
  }

  expected: Outcome = if to_import > 100 {
    :out_of_steps_on_import(Line { module: 0, number: 1 })
  } else if to_test + 1 > 100 {
    :out_of_steps
  } else {
    :passed(to_test + 1)
  }

  expect sample.run([Test { module: 1, name: "test" }]) == [expected]
}

test "a module that reopens standard output doesn't break the later tests" {
  calc = "import sys\nsys.stdout = open(sys.stdout.fileno(), 'w', encoding='utf8')"
  checks = "import calc\ndef test_a(): print(1)\ndef test_b(): print(2)\ndef test_c(): print(3)"
  expect outcomes(calc, checks) == [:passed(1), :passed(1), :passed(1)]
}

test "a test can print, whatever the one before did to the streams" {
  stream = each("sys.stdout", "sys.stderr")
  deed = each(
    "STREAM.close()",
    "STREAM.detach()",
    "STREAM = None",
    "del STREAM",
    "STREAM = io.TextIOWrapper(STREAM.buffer)",
    "STREAM = open(STREAM.fileno(), 'w')",
    "os.close(STREAM.fileno())",
    "os.close(1); os.close(2)",
    "builtins.open = None",
  )
  checks = """
    import builtins, io, os, sys
    def test_meddles(): {deed.replace("STREAM", stream)}
    def test_prints():
        print(1, flush=True); print(2, file=sys.stderr, flush=True)
        os.write(1, b"3"); os.write(2, b"4")
    """
  expect outcomes("", checks) == [:passed(1), :passed(1)]
}

// A made-up test, or one of the functions around it. It takes its steps, notes its name, and then
// does its deed.
data Part { steps: Steps, deed: Deed, takes_argument: Bool }
type Deed = returns | raises | skips | loops | loops_quietly
type Steps = Int where it == 1 or it == 50 or it == 100

fn Part.source(self, name: Str, argument: Str) -> Text {
  deed = match @deed {
    :returns => "pass"
    :raises => "raise KeyError('{name}')"
    :skips => "import unittest; raise unittest.SkipTest('{name}')"
    :loops => "while True: pass"
    :loops_quietly => "with contextlib.suppress(BaseException): any(0 for _ in iter(int, 1))"
  }

  takes_one = @takes_argument and argument != ""
  """
    def {name}({if takes_one { "given" } else { "" }}):
      {if takes_one { "assert given is {argument}" } else { "" }}
      for _ in range({@steps - 1}): pass
      math.noted += '{name} '
      {deed}

    """
}

// What README.md's rules for set-ups say of one run. A trouble is worded as `summary` words it.
type Model { noted: Text = "", troubles: List<Text> = [], steps: Int = 0 }

// Returns whether the part went well, as one that's absent does.
fn Model.run(edit self, name: Str, part: Part?) -> Bool {
  some(present) = part else return true
  @steps += present.steps
  if @steps <= budget.steps { @noted.add("{name} ") }
  if present.deed is :loops | :loops_quietly { @steps += budget.steps }

  if @steps > budget.steps {
    @troubles.push("out of steps")
  } else if present.deed is :raises {
    @troubles.push("failed: KeyError: '{name}'")
  } else if present.deed is :skips {
    @troubles.push("not run: unittest.case.SkipTest: {name}")
  } else {
    return true
  }

  false
}

// The parts are setup_module, setup_function, teardown_function and teardown_module.
fn expect_as_modeled(around: [Part?; 4], test: Part) {
  var model = Model {}, counted = 0
  if model.run("setup_module", around[0]) {
    model.steps = 0
    if model.run("setup_function", around[1]) {
      _ = model.run("test", test)
      if model.steps > budget.steps { model.steps = 0 }
      _ = model.run("teardown_function", around[2])
    }

    counted = replace(edit model.steps, 0)
    _ = model.run("teardown_module", around[3])
  }

  var checks = "import contextlib, math, sys\nmath.noted = ''\n" + test.source("test", "")
  for at, name in ["setup_module", "setup_function", "teardown_function", "teardown_module"] {
    argument = if name.ends_with("module") { "sys.modules['checks']" } else { "test" }
    if around[at] is some(part) { checks.add(part.source(name, argument)) }
  }

  // This runs next, and is in a file that has no set-up.
  reader = "import math\ndef test(): raise KeyError(math.noted)"
  tests = [1, 0].map(module => Test { module, name: "test" })
  [ran, :failed(noted)] = Sample { calc: reader, checks }.run(tests) else panic("it should run")
  expect summary(ran) == (model.troubles.first() else "passed in {counted}")
  expect noted == "KeyError: '{model.noted}' (calc.py, line 2)"
}

test "a test and the functions around it run as the rules say" (around: [Part?; 4], test: Part) {
  set_time_limit(120s)  // Each run starts a process.
  expect_as_modeled(around, test)
}

// Drawn parts seldom all go well, so the later ones would seldom be reached.
test "the rules hold for each deed of a test, with each deed of a tear-down" {
  sound = Part { steps: 50, deed: :returns, takes_argument: true }
  first = Part { steps: 1, deed: each(Deed.all), takes_argument: false }
  second = Part { steps: 50, deed: each(Deed.all), takes_argument: true }
  light = Part { ..sound, steps: 1 }
  expect_as_modeled(each([sound, light, second, sound], [sound, light, sound, second]), first)
}

test "setUpModule and tearDownModule each take the place of the other name" {
  (first, second) = each(("setUpModule", "setup_module"), ("tearDownModule", "teardown_module"))
  checks = "def {first}(): pass\ndef {second}(): assert False\ndef test(): pass"
  expect outcomes("", checks) == [:passed(1)]

  mixed = "def setUpModule(): pass\ndef teardown_module(): 1 / 0\ndef test(): pass"
  expect outcomes("", mixed) == [:failed("ZeroDivisionError: division by zero (checks.py, line 2)")]
}

test "a set-up is only called if the test's file defines or imports it" {
  calc = "def setup_module(): raise KeyError"
  expect outcomes(calc, "import calc\nsetup_function = None\ndef test(): pass") == [:passed(1)]
  expect outcomes(calc, "from calc import setup_module\ndef test(): pass")
    == [:failed("KeyError (calc.py, line 1)")]
}

test "a set-up gets its argument if it can take one, however it's made" {
  setup = each(
    "def setup_function(given=None): seen.add(given)",
    "@mock.patch('os.sep', '')\ndef setup_function(given): seen.add(given)",
    "@mock.patch('os.sep', '')\ndef setup_function(): seen.add(test)",
    "@functools.wraps(lambda given: 0)\ndef setup_function(): seen.add(test)",
    "setup_function = functools.partial(lambda to, given: to.add(given), seen)",
    "class A:\n def set_up(self): seen.add(test)\nsetup_function = A().set_up",
  )
  checks = """
    import functools
    from unittest import mock
    seen = set()
    def test(): assert seen == \{test}
    teardown_function = \{}.clear
    {setup}
    """
  expect outcomes("", checks) is [:passed(2)]
}

test "a test doesn't pass if the body of its set-up or tear-down wouldn't run" {
  name = each("setup_module", "setup_function", "teardown_function", "tearDownModule")
  definition = each("async def {name}(): pass", "def {name}(): yield")
  expect outcomes("", "{definition}\ndef test(): pass")
    == [:not_run("only a plain function can be run as {name}")]
}

test "what a set-up does to decimal and the environment lasts until its tear-down" {
  checks = """
    import decimal, os
    def setup_module(): decimal.setcontext(decimal.Context(prec=3)); os.environ["A"] = "1"
    def test(): assert decimal.getcontext().prec == 3 and os.environ["A"] == "1"
    teardown_module = test
    """
  expect outcomes("", checks) == [:passed(1)]
}

test "a failure is described as it was before the tear-down" {
  checks = "cases = [1]\ndef test(): assert False, cases\ndef teardown_function(): cases.clear()"
  expect outcomes("", checks) == [:failed("AssertionError: [1] (checks.py, line 2)")]
}

test "a test that fails while a built-in is patched is still described and torn down" {
  name = each("len", "list", "reversed", "isinstance", "getattr", "str", "type", "max", "open")
  checks = """
    import builtins
    usual = {name}
    def setup_function(): builtins.{name} = None
    def teardown_function(): builtins.{name} = usual
    def test_a(): raise KeyError(1)
    def test_b(): pass
    """
  expect outcomes("", checks) == [:failed("KeyError: 1 (checks.py, line 5)"), :passed(3)]
}
