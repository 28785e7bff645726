// Tests of finding and running plain test functions, each with fresh imports and a step limit.
import ./helpers/samples { Sample, budget, outcomes }

// Runs one test, which has this body.
fn outcome(body: Str) -> Outcome {
  outcomes("", "def test():\n " + body.replace("\n", "\n "))[0]
}

test "tests are found in order, without helpers or what was imported" {
  checks = """
    from calc import *
    from unittest import TestCase
    test_data = [1]
    def test_b(): pass
    def helper(): pass
    def test_a(): pass
    class TestSums:
      def test_c(self): pass
    """
  tests = Sample { calc: "def test_prime(n): pass", checks }.tests()
  expect tests.map(test => test.title()) == ["test_b", "test_a", "TestSums::test_c"]
}

test "a test file that can't be imported says why" {
  expect Runner.list_tests(Sample { checks: "\nimport lost" }.modules(), 1, budget)
      is :failed(error)
    and error.message.ends_with("No module named 'lost' (checks.py, line 2)")
}

test "any exception fails a test" {
  expect outcome("assert 1 == 2, 'no'") == :failed("AssertionError: no (checks.py, line 2)", none)
  expect outcome("raise SystemExit(0)") == :failed("SystemExit: 0 (checks.py, line 2)", none)
  expect outcome(`raise OSError('a\n\ud800')`)
    == :failed(`OSError: a \ud800 (checks.py, line 2)`, none)
}

test "a test whose body wouldn't run doesn't pass" {
  refused = Outcome.not_run("only a plain function can be run as a test")
  checks = """
    async def test_a(): pass
    def test_b(): yield
    class TestC:
      async def test_a(self): pass
      def test_b(self): yield
    """
  expect outcomes("", checks) == [refused, refused, refused, refused]
}

test "each call and each turn of a loop is a step" {
  expect outcome("'Doc'\nassert test.__doc__ == 'Doc'") == :passed(1)
  expect outcome("assert [(lambda: 0)() for _ in 'abc' if False] == []") == :passed(4)
  expect outcome("assert (lambda: 0)() == 0") == :passed(2)
  expect outcome("for _ in range(99): pass") == :passed(100)
  expect outcome("for _ in range(100): pass") == :out_of_steps(none)
}

test "no endless loop gets past the step limit" {
  expect outcome(
    each(
      "while True: pass",
      "while True: 1",
      "test()",
      "sum(1 for _ in iter(int, 1))",
      "sum(map(lambda n: n, iter(int, 1)))",
      "while True:\n try: test()\n except: pass",
      "try: test()\nexcept BaseException: pass",
    )
  ) == :out_of_steps(none)
}

test "no test sees an environment variable that an earlier one set or removed" {
  checks = """
    import os
    def check():
        assert "FAST" not in os.environ and "PATH" in os.environ
        os.environ["FAST"] = "1"
        del os.environ["PATH"]
    def test_a(): check()
    def test_b(): check(); os.environ = \{}
    def test_c(): check()
    """
  expect outcomes("", checks) == [:passed(2), :passed(2), :passed(2)]
}

test "no test sees what an earlier one did to the module, to decimal or to random" {
  checks = """
    import calc, decimal, random
    def check():
        calc.seen.append(random.random())
        decimal.getcontext().prec -= 1
        assert calc.seen == [random.Random(0).random()] and decimal.getcontext().prec == 27
    def test_a(): check()
    def test_b(): check()
    """
  expect outcomes("seen = []", checks) == [:passed(2), :passed(2)]
}

test "a test can't write a file, or take all the memory" {
  expect outcome("open('planted', 'w')") is :failed(denied, none)
    and denied.starts_with("PermissionError")
  expect outcome("[0] * 10**8") == :failed("MemoryError (checks.py, line 2)", none)
}

test "a test can be run with two sources in one process" {
  checks = """
    import calc, math
    def test():
        math.seen = getattr(math, "seen", "") + calc.letter
        assert math.seen == "a", math.seen
    """
  test = Test { module: 1, name: "test" }
  modules = Sample { calc: "letter = 'a'", checks }.modules()
  expect Runner.run_twice(modules, test, "letter = 'b'", budget)
    == :ok((:passed(1), :failed("AssertionError: ab (checks.py, line 4)", none)))
}

test "a run that's out of time still answers for its first test" {
  sample = Sample { checks: "def test_a(): pass\ndef test_b(): pass" }
  expect sample.run(sample.tests(), pause_after: 0s) == [:passed(1)]
}

test "an import inside a test doesn't use up the test's steps" {
  checks = "def test():\n import calc\n for _ in range(60): pass"
  expect outcomes("for _ in range(60): pass", checks) == [:passed(61)]
}

test "importing and testing each have the whole step limit, wherever the import is" {
  checks = each(
    "import calc\ndef test():\n WORK",
    "def test():\n import calc\n WORK",
    "def test():\n WORK\n from calc import __name__",
    "def test():\n try: import calc\n except BaseException: pass\n WORK",
    "import calc, importlib\ndef test():\n WORK\n importlib.reload(calc)",
  )
  (to_import, to_test) = each((0, 0), (100, 99), (101, 0), (100, 100))
  sample = Sample {
    calc: "for _ in range({to_import}): pass",
    checks: checks.replace("WORK", "for _ in range({to_test}): pass"),
  }

  expected: Outcome = if to_import > 100 {
    :out_of_steps(Line { module: 0, number: 1 })
  } else if to_test + 1 > 100 {
    :out_of_steps(none)
  } else {
    :passed(to_test + 1)
  }

  expect sample.run([Test { module: 1, name: "test" }]) == [expected]
}

test "a module that reopens standard output doesn't break the later tests" {
  calc = "import sys\nsys.stdout = open(sys.stdout.fileno(), 'w', encoding='utf8')"
  checks = "import calc\ndef test_a(): print(1)\ndef test_b(): print(2)\ndef test_c(): print(3)"
  expect outcomes(calc, checks) == [:passed(1), :passed(1), :passed(1)]
}

test "a test can print, whatever the one before did to the streams" {
  stream = each("sys.stdout", "sys.stderr")
  deed = each(
    "STREAM.close()",
    "STREAM.detach()",
    "STREAM = None",
    "del STREAM",
    "STREAM = io.TextIOWrapper(STREAM.buffer)",
    "STREAM = open(STREAM.fileno(), 'w')",
    "os.close(STREAM.fileno())",
    "os.close(1); os.close(2)",
    "builtins.open = None",
  )
  checks = """
    import builtins, io, os, sys
    def test_meddles(): {deed.replace("STREAM", stream)}
    def test_prints():
        print(1, flush=True); print(2, file=sys.stderr, flush=True)
        os.write(1, b"3"); os.write(2, b"4")
    """
  expect outcomes("", checks) == [:passed(1), :passed(1)]
}

test "a test fails if an earlier one broke what resets the process, and the run goes on" {
  checks = "import random\ndef test_a(): random.seed = None\ndef test_b(): pass"
  expect outcomes("", checks)
    == [:passed(1), :failed("TypeError: 'NoneType' object is not callable", none)]
}
