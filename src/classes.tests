// Tests of suites that are written as classes.
import ./helpers/command { fee, report_on }
import ./helpers/samples { Sample, endings, noted, titles }

test "a plain class's methods go as written, with the inherited ones first" {
  checks = """
    def test_first(): pass
    class Base:
      def test_z(self): pass
      def test_replaced(self): pass
      def test_hidden(self): pass
      def test_y(self): pass
    class TestSums(Base):
      test_hidden, test_data = None, [1]
      def test_b(self): pass
      def helper(self): pass
      def test_replaced(self): pass
      class TestInner:
        def test_c(self): pass
      @staticmethod
      def test_static(): pass
      @classmethod
      def test_a(cls): pass
    TestSums.TestAgain = TestSums
    class Other(TestSums): pass
    class TestEmpty: pass
    def test_last(): pass
    """
  methods = [
    "test_z", "test_y", "test_b", "test_replaced", "TestInner::test_c", "test_static", "test_a",
  ]
  expect titles(checks) == ["test_first"] + methods.map(name => "TestSums::{name}") + ["test_last"]
  expect endings(checks).all(ending => ending == "passed in 1")
}

test "a class that a file imports isn't among its tests" {
  calc = "class TestSums:\n def test(self): pass"
  expect Sample { calc, checks: "from calc import TestSums" }.tests().is_empty()
}

test "each run gets a new instance of a new class" {
  checks = """
    class TestSums:
      seen = []
      def __init__(self): self.mine = []
      def test_a(self):
        self.seen.append(1); self.mine.append(1)
        assert self.seen == self.mine == [1]
      test_b = test_a
    """
  expect endings(checks) == ["passed in 1", "passed in 1"]
}

test "a method runs inside the set-ups of its module, its classes and itself" {
  checks = """
    def setup_module(): note("module")
    def teardown_module(): note("/module")
    def setup_function(): note("function")
    def teardown_function(): note("/function")
    class TestOuter:
      def setup_class(cls): note(cls.__name__)
      class TestSums:
        @classmethod
        def setup_class(cls): note(cls.__name__)
        @classmethod
        def teardown_class(cls): note("/class")
        def setup_method(self, method): note(method.__name__)
        def teardown_method(self): note("/method")
        def test_it(self): note("body")
    """
  expect noted(checks)
    == ("passed in 3", "module TestOuter TestSums test_it body /method /class /module")
}

test "a plain class's setUp is only called if it has no setup_method" {
  checks = "class TestSums:\n def test(self): pass\n def setUp(self): note('setUp')\n"
  expect noted(checks).1 == "setUp"
  expect noted(checks + " def setup_method(self): note('other')").1 == "other"
}

test "a method that a bug removes isn't run, and neither is its set-up" {
  checks = "def setup_module(): 1 / 0\nclass TestSums:\n def test(self): pass\n"
  tests = Sample { checks }.tests()
  expect Sample { checks: checks + "del TestSums.test" }.endings(tests)
    == ["not run: there is no such function"]
  expect Sample { checks: checks + "del TestSums" }.endings(tests)
    == ["not run: there is no such class"]
}

test "a TestCase's methods go by name, whatever the class is called" {
  checks = """
    from unittest import FunctionTestCase, TestCase
    class Shared:
      def test_b(self): pass
    class Sums(Shared, TestCase):
      test_data = [1]
      def test_c(self): pass
      def test_a(self): pass
    """
  expect titles(checks) == ["Sums::test_a", "Sums::test_b", "Sums::test_c"]
}

// These are in the order in which they run. Each set-up registers the clean-up of its level.
const parts: List<Text> = [
  "setUpModule", "setUpClass", "setUp", "test", "tearDown", "clean", "tearDownClass", "cleanClass",
  "tearDownModule", "cleanModule",
]

table Deed | code: Str                      | ending: Str {
  raises   | "raise KeyError('PART')"       | "failed: KeyError: 'PART'"
  skips    | "raise u.SkipTest('PART')"     | "not run: unittest.case.SkipTest: PART"
  loops    | "any(0 for _ in iter(int, 1))" | "out of steps"
}

test "whichever part of a TestCase goes wrong, the right ones still run, and the first decides" {
  (wrong, deed) = (each(parts), each(Deed.all))
  var checks = """
    import unittest as u
    def setUpModule(): u.addModuleCleanup(lambda: [<cleanModule>]); <setUpModule>
    def tearDownModule(): <tearDownModule>
    def go_wrong(): {deed.code.replace("PART", wrong)}
    class Sums(u.TestCase):
      @classmethod
      def setUpClass(cls): cls.addClassCleanup(lambda: [<cleanClass>]); <setUpClass>
      @classmethod
      def tearDownClass(cls): <tearDownClass>
      def setUp(self): self.addCleanup(lambda: [<clean>]); <setUp>
      def tearDown(self): <tearDown>
      def test(self): <test>
    """
  for part in parts {
    then = if part == wrong { "go_wrong()" } else if part == "cleanModule" { "1 / 0" } else { "0" }
    checks = checks.replace("<{part}>", "note('{part}'), {then}")
  }

  left_out = match wrong {
    "setUpModule" => parts[1..9]
    "setUpClass" => parts[2..7]
    "setUp" => parts[3..5]
    else => parts[..0]
  }

  ran = parts.filter(part => not left_out.has(part))
  expect noted(checks) == (deed.ending.replace("PART", wrong), ran.join(" "))
}

test "a method's set-ups share its steps, and a class's have their own" {
  (outer, inner) = each((99, 24), (100, 24), (99, 25))
  checks = """
    import unittest
    def outer(*_):
      for _ in range({outer}): pass
    def inner(*_):
      for _ in range({inner}): pass
    class Sums(unittest.TestCase):
      setUpClass = tearDownClass = classmethod(outer)
      setUp = tearDown = test = inner
      def __init__(self, name):
        super().__init__(name); self.addCleanup(inner); self.addClassCleanup(outer)
    """
  expect endings(checks)
    == [if outer == 99 and inner == 24 { "passed in 100" } else { "out of steps" }]
}

test "a failing subtest fails its test, and a skipped one skips only itself" {
  (body, ending) = each(
    ("pass", "passed in 4"),
    ("self.skipTest('no')", "passed in 4"),
    ("assert n == 0, n", "failed: AssertionError: 1"),
    ("self.skipTest('no') if n == 0 else self.fail(n)", "failed: AssertionError: 1"),
  )
  checks = """
    import unittest
    class Sums(unittest.TestCase):
      def test(self):
        for n in range(3):
          with self.subTest(n=n): note(str(n)); {body}
    """
  expect noted(checks) == (ending, "0 1 2")
}

test "a TestCase gets pytest's set-ups too, and its own way to run" {
  checks = """
    import unittest
    class Sums(unittest.TestCase):
      def setup_class(cls): note("class")
      def setup_method(self): note("method")
      def run(self, result): note("run"); super().run(result); note("/run")
      def setUp(self): note("setUp")
      def test(self): note("body")
    """
  expect noted(checks) == ("passed in 4", "class method run setUp body /run")
  expect noted(checks.replace("super().run(result)", "0")).0 == "not run: its class didn't run it"
}

test "nothing runs for a test that unittest marks" {
  (mark, reason) = each(
    ("@unittest.skip('no')", "is marked as skipped"),
    ("@unittest.skipIf(True, 'no')", "is marked as skipped"),
    ("@unittest.expectedFailure", "is expected to fail"),
  )
  marked = each(
    "{mark}\ndef test(): note('body')",
    "{mark}\nclass Sums(unittest.TestCase):\n def test(self): note('body')",
    "class Sums(unittest.TestCase):\n {mark}\n def test(self): note('body')",
    "class TestSums:\n {mark}\n def test(self): note('body')",
  )
  expect noted("import unittest\ndef setUpModule(): note('module')\n{marked}")
    == ("not run: {reason}", "")
}

test "a TestCase doesn't pass if any part of it is async or a generator" {
  (member, role) = each(
    ("async def test(self): pass", "a test"),
    ("def test(self): yield", "a test"),
    ("async def setUp(self): pass", "setUp"),
    ("async def asyncSetUp(self): pass", "asyncSetUp"),
    ("async def asyncTearDown(self): pass", "asyncTearDown"),
    ("def setUp(self): self.addAsyncCleanup(asyncio.sleep, 0)", "a clean-up"),
  )
  checks = """
    import asyncio, unittest
    class Sums(unittest.IsolatedAsyncioTestCase):
      def test(self): pass
      {member}
    """
  expect endings(checks) == ["not run: only a plain function can be run as {role}"]
}

test "each method of a TestCase is judged with its set-ups" {
  test_fee = """
    import unittest
    from fee import fee

    def setup_function():
        assert fee(0) == 0

    class FeeTests(unittest.TestCase):
        @classmethod
        def setUpClass(cls):
            cls.extra = 5

        def setUp(self):
            self.limit = 10

        def test_large(self):
            self.assertEqual(fee(20), 20 + self.extra)

        def test_old(self):
            self.assertEqual(fee(11), 17)

        def test_edge(self):
            self.assertEqual(fee(self.limit), 0)

        def test_above(self):
            self.assertEqual(fee(self.limit + 1), 16)

    def test_plain():
        pass
    """
  expected = """
    The full suite catches 6 of 6 bugs, with 5 tests and 12 steps.
    The smaller suite catches the same, with 2 tests and 6 steps.

    Keep (2):
      FeeTests::test_above  catches 4 bugs  dropping it loses #1 #2 #5
      FeeTests::test_edge   catches 3 bugs  dropping it loses #3 #6

    Redundant (2):
      FeeTests::test_large  is covered by FeeTests::test_above
      test_plain            is covered by FeeTests::test_edge

    No credit, for failing on the original (1):
      FeeTests::test_old  AssertionError: 16 != 17 (test_fee.py, line 19)
    """
  expect report_on([("fee.py", fee), ("test_fee.py", test_fee)]) == expected
}

test "subtests and clean-ups catch bugs, and marked methods aren't run" {
  test_fee = """
    import unittest
    from fee import fee

    class FeeTests(unittest.TestCase):
        def test_table(self):
            for x, want in [(5, None), (11, 16)]:
                with self.subTest(x=x):
                    if want is None:
                        self.skipTest("not agreed")
                    self.assertEqual(fee(x), want)

        def test_clean_up(self):
            self.addCleanup(lambda: self.assertEqual(fee(0), 0))

        @unittest.skip("later")
        def test_edge(self):
            self.assertEqual(fee(10), 0)

        @unittest.expectedFailure
        def test_known(self):
            self.assertEqual(fee(10), 15)
    """
  expected = """
    The full suite catches 5 of 6 bugs, with 4 tests and 7 steps.
    The smaller suite catches the same, with 2 tests and 7 steps.

    Keep (2):
      FeeTests::test_clean_up  catches 2 bugs  dropping it loses #6
      FeeTests::test_table     catches 4 bugs  dropping it loses #1 #2 #5

    No credit, for failing on the original (2):
      FeeTests::test_edge   is marked as skipped
      FeeTests::test_known  is expected to fail

    Bugs that nothing caught (1):
      #3  fee.py:2:21  `x > 10` -> `x >= 10` in `return x + 5 if x > 10 else 0`
    """
  expect report_on([("fee.py", fee), ("test_fee.py", test_fee)]) == expected
}
