// Tests of suites that are written as classes.
import ./suites { Suite, endings, noted, titles }

test "a plain class's methods go as written, with the inherited ones first" {
  checks = """
    def test_first(): pass
    class Base:
      def test_z(self): pass
      def test_replaced(self): pass
      def test_hidden(self): pass
      def test_y(self): pass
    class TestSums(Base):
      test_hidden, test_data = None, [1]
      def test_b(self): pass
      def helper(self): pass
      def test_replaced(self): pass
      class TestInner:
        def test_c(self): pass
      @staticmethod
      def test_static(): pass
      @classmethod
      def test_a(cls): pass
    TestSums.TestAgain = TestSums
    class Other(TestSums): pass
    class TestEmpty: pass
    def test_last(): pass
    """
  methods = [
    "test_z", "test_y", "test_b", "test_replaced", "TestInner::test_c", "test_static", "test_a",
  ]
  expect titles(checks) == ["test_first"] + methods.map(name => "TestSums::{name}") + ["test_last"]
  expect endings(checks).all(ending => ending == "passed in 1")
}

test "a class that a file imports isn't among its tests" {
  calc = "class TestSums:\n def test(self): pass"
  expect Suite { calc, checks: "from calc import TestSums" }.tests().is_empty()
}

test "each run gets a new instance of a new class" {
  checks = """
    class TestSums:
      seen = []
      def __init__(self): self.mine = []
      def test_a(self):
        self.seen.append(1); self.mine.append(1)
        assert self.seen == self.mine == [1]
      test_b = test_a
    """
  expect endings(checks) == ["passed in 1", "passed in 1"]
}

test "a method runs inside the set-ups of its module, its classes and itself" {
  checks = """
    def setup_module(): note("module")
    def teardown_module(): note("/module")
    def setup_function(): note("function")
    def teardown_function(): note("/function")
    class TestOuter:
      def setup_class(cls): note(cls.__name__)
      class TestSums:
        @classmethod
        def setup_class(cls): note(cls.__name__)
        @classmethod
        def teardown_class(cls): note("/class")
        def setup_method(self, method): note(method.__name__)
        def teardown_method(self): note("/method")
        def test_it(self): note("body")
    """
  expect noted(checks)
    == ("passed in 3", "module TestOuter TestSums test_it body /method /class /module")
}

test "a plain class's setUp is only called if it has no setup_method" {
  checks = "class TestSums:\n def test(self): pass\n def setUp(self): note('setUp')\n"
  expect noted(checks).1 == "setUp"
  expect noted(checks + " def setup_method(self): note('other')").1 == "other"
}

test "a method that a bug removes isn't run, and neither is its set-up" {
  checks = "def setup_module(): 1 / 0\nclass TestSums:\n def test(self): pass\n"
  tests = Suite { checks }.tests()
  expect Suite { checks: checks + "del TestSums.test" }.run(tests)
    == ["not run: there is no such function"]
  expect Suite { checks: checks + "del TestSums" }.run(tests) == ["not run: there is no such class"]
}
