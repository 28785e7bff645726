// Tests of suites that are written as classes.
import ./helpers/samples { Sample, endings, noted, titles }

test "a plain class's methods go as written, with the inherited ones first" {
  checks = """
    def test_first(): pass
    class Base:
      def test_z(self): pass
      def test_replaced(self): pass
      def test_hidden(self): pass
      def test_y(self): pass
    class TestSums(Base):
      test_hidden, test_data = None, [1]
      def test_b(self): pass
      def helper(self): pass
      def test_replaced(self): pass
      class TestInner:
        def test_c(self): pass
      @staticmethod
      def test_static(): pass
      @classmethod
      def test_a(cls): pass
    TestSums.TestAgain = TestSums
    class Other(TestSums): pass
    class TestEmpty: pass
    def test_last(): pass
    """
  methods = [
    "test_z", "test_y", "test_b", "test_replaced", "TestInner::test_c", "test_static", "test_a",
  ]
  expect titles(checks) == ["test_first"] + methods.map(name => "TestSums::{name}") + ["test_last"]
  expect endings(checks).all(ending => ending == "passed in 1")
}

test "a class that a file imports isn't among its tests" {
  calc = "class TestSums:\n def test(self): pass"
  expect Sample { calc, checks: "from calc import TestSums" }.tests().is_empty()
}

test "each run gets a new instance of a new class" {
  checks = """
    class TestSums:
      seen = []
      def __init__(self): self.mine = []
      def test_a(self):
        self.seen.append(1); self.mine.append(1)
        assert self.seen == self.mine == [1]
      test_b = test_a
    """
  expect endings(checks) == ["passed in 1", "passed in 1"]
}

test "a method runs inside the set-ups of its module, its classes and itself" {
  checks = """
    def setup_module(): note("module")
    def teardown_module(): note("/module")
    def setup_function(): note("function")
    def teardown_function(): note("/function")
    class TestOuter:
      def setup_class(cls): note(cls.__name__)
      class TestSums:
        @classmethod
        def setup_class(cls): note(cls.__name__)
        @classmethod
        def teardown_class(cls): note("/class")
        def setup_method(self, method): note(method.__name__)
        def teardown_method(self): note("/method")
        def test_it(self): note("body")
    """
  expect noted(checks)
    == ("passed in 3", "module TestOuter TestSums test_it body /method /class /module")
}

test "a plain class's setUp is only called if it has no setup_method" {
  checks = "class TestSums:\n def test(self): pass\n def setUp(self): note('setUp')\n"
  expect noted(checks).1 == "setUp"
  expect noted(checks + " def setup_method(self): note('other')").1 == "other"
}

test "a method that a bug removes isn't run, and neither is its set-up" {
  checks = "def setup_module(): 1 / 0\nclass TestSums:\n def test(self): pass\n"
  tests = Sample { checks }.tests()
  expect Sample { checks: checks + "del TestSums.test" }.endings(tests)
    == ["not run: there is no such function"]
  expect Sample { checks: checks + "del TestSums" }.endings(tests)
    == ["not run: there is no such class"]
}

test "a TestCase's methods go by name, whatever the class is called" {
  checks = """
    from unittest import FunctionTestCase, TestCase
    class Shared:
      def test_b(self): pass
    class Sums(Shared, TestCase):
      test_data = [1]
      def test_c(self): pass
      def test_a(self): pass
    """
  expect titles(checks) == ["Sums::test_a", "Sums::test_b", "Sums::test_c"]
}

// These are in the order in which they run. Each set-up registers the clean-up of its level.
const parts: List<Text> = [
  "setUpModule", "setUpClass", "setUp", "test", "tearDown", "clean", "tearDownClass", "cleanClass",
  "tearDownModule", "cleanModule",
]

table Deed | code: Str                      | ending: Str {
  raises   | "raise KeyError('PART')"       | "failed: KeyError: 'PART'"
  skips    | "raise u.SkipTest('PART')"     | "not run: unittest.case.SkipTest: PART"
  loops    | "any(0 for _ in iter(int, 1))" | "out of steps"
}

test "whichever part of a TestCase goes wrong, the right ones still run, and the first decides" {
  (wrong, deed) = (each(parts), each(Deed.all))
  var checks = """
    import unittest as u
    def setUpModule(): u.addModuleCleanup(lambda: [<cleanModule>]); <setUpModule>
    def tearDownModule(): <tearDownModule>
    def go_wrong(): {deed.code.replace("PART", wrong)}
    class Sums(u.TestCase):
      @classmethod
      def setUpClass(cls): cls.addClassCleanup(lambda: [<cleanClass>]); <setUpClass>
      @classmethod
      def tearDownClass(cls): <tearDownClass>
      def setUp(self): self.addCleanup(lambda: [<clean>]); <setUp>
      def tearDown(self): <tearDown>
      def test(self): <test>
    """
  for part in parts {
    then = if part == wrong { "go_wrong()" } else if part == "cleanModule" { "1 / 0" } else { "0" }
    checks = checks.replace("<{part}>", "note('{part}'), {then}")
  }

  left_out = match wrong {
    "setUpModule" => parts[1..9]
    "setUpClass" => parts[2..7]
    "setUp" => parts[3..5]
    else => parts[..0]
  }

  ran = parts.filter(part => not left_out.has(part))
  expect noted(checks) == (deed.ending.replace("PART", wrong), ran.join(" "))
}

test "a method's set-ups share its steps, and a class's have their own" {
  (outer, inner) = each((99, 24), (100, 24), (99, 25))
  checks = """
    import unittest
    def outer(*_):
      for _ in range({outer}): pass
    def inner(*_):
      for _ in range({inner}): pass
    class Sums(unittest.TestCase):
      setUpClass = tearDownClass = classmethod(outer)
      setUp = tearDown = test = inner
      def __init__(self, name):
        super().__init__(name); self.addCleanup(inner); self.addClassCleanup(outer)
    """
  expect endings(checks)
    == [if outer == 99 and inner == 24 { "passed in 100" } else { "out of steps" }]
}

test "a failing subtest fails its test, and a skipped one skips only itself" {
  (body, ending) = each(
    ("pass", "passed in 4"),
    ("self.skipTest('no')", "passed in 4"),
    ("assert n == 0, n", "failed: AssertionError: 1"),
    ("self.skipTest('no') if n == 0 else self.fail(n)", "failed: AssertionError: 1"),
  )
  checks = """
    import unittest
    class Sums(unittest.TestCase):
      def test(self):
        for n in range(3):
          with self.subTest(n=n): note(str(n)); {body}
    """
  expect noted(checks) == (ending, "0 1 2")
}

test "a TestCase gets pytest's set-ups too, and its own way to run" {
  checks = """
    import unittest
    class Sums(unittest.TestCase):
      def setup_class(cls): note("class")
      def setup_method(self): note("method")
      def run(self, result): note("run"); super().run(result); note("/run")
      def setUp(self): note("setUp")
      def test(self): note("body")
    """
  expect noted(checks) == ("passed in 4", "class method run setUp body /run")
  expect noted(checks.replace("super().run(result)", "0")).0 == "not run: its class didn't run it"
}

test "nothing runs for a test that unittest marks" {
  (mark, reason) = each(
    ("@unittest.skip('no')", "is marked as skipped"),
    ("@unittest.skipIf(True, 'no')", "is marked as skipped"),
    ("@unittest.expectedFailure", "is expected to fail"),
  )
  marked = each(
    "{mark}\ndef test(): note('body')",
    "{mark}\nclass Sums(unittest.TestCase):\n def test(self): note('body')",
    "class Sums(unittest.TestCase):\n {mark}\n def test(self): note('body')",
    "class TestSums:\n {mark}\n def test(self): note('body')",
  )
  expect noted("import unittest\ndef setUpModule(): note('module')\n{marked}")
    == ("not run: {reason}", "")
}

test "a TestCase doesn't pass if any part of it is async or a generator" {
  (member, role) = each(
    ("async def test(self): pass", "a test"),
    ("def test(self): yield", "a test"),
    ("async def setUp(self): pass", "setUp"),
    ("async def asyncSetUp(self): pass", "asyncSetUp"),
    ("async def asyncTearDown(self): pass", "asyncTearDown"),
    ("def setUp(self): self.addAsyncCleanup(asyncio.sleep, 0)", "a clean-up"),
  )
  checks = """
    import asyncio, unittest
    class Sums(unittest.IsolatedAsyncioTestCase):
      def test(self): pass
      {member}
    """
  expect endings(checks) == ["not run: only a plain function can be run as {role}"]
}
