// Tests of which tests are found to share their code.
import ./helpers/command { fee, report_on }
import ./helpers/samples { Sample }

const wrappers = """
  import functools, os, unittest
  from unittest import mock
  def helper(): pass
  def same(f): return f
  def wrapped(f):
    @functools.wraps(f)
    def wrapper(*given): return f(*given)
    return wrapper
  def bare(f):
    def wrapper(*given): return f(*given)
    return wrapper
  def narrow(f): return lambda: f()
  def misnamed(f):
    def test_wrapper(*given): return f(*given)
    return test_wrapper
  def by_default(f): return lambda *given, f=f: f(*given)
  def after(first):
    return lambda f: lambda *given: (first(), f(*given))
  class Holder:
    def __init__(self, f): self.f = f
    def __call__(self, *given): return self.f(*given)
  class Runner:
    __slots__ = ["f"]
    def __init__(self, f): self.f = f
    def run(self, *given): return self.f(*given)
  def bound(f): return Runner(f).run
  def partly(f): return functools.partial(lambda f, *given: f(*given), f)

  """

table Wrapper | code: Str {
  same        | "same"
  wrapped     | "wrapped"
  bare        | "bare"
  narrow      | "narrow"
  misnamed    | "misnamed"
  by_default  | "by_default"
  after       | "after(helper)"
  holder      | "Holder"
  bound       | "bound"
  partly      | "partly"
  partial     | "functools.partial"
  cached      | "functools.cache"
  static      | "staticmethod"
  patch       | "mock.patch('os.sep', '/')"
  patch_dict  | "mock.patch.dict(os.environ)"
}

// Each step adds a class with one test, which is written there or comes from an earlier class.
data Step { way: Way, earlier: Earlier, wrappers: Wrappers }
type Way = written | overridden | inherited | patched | rewrapped | borrowed | renamed
type Earlier = Int where 0 <= it < 8
type Wrappers = List<Wrapper> where it.size <= 2
type Steps = List<Step> where it.size <= 8

// For each test, returns the position of the first that shares its code.
fn first_sharers(checks: Str) -> List<Int> {
  tests = Sample { calc: "def fee(): pass\ndef tax(): pass", checks: wrappers + checks }.tests()
  tests.map(test => tests.find_where(other => other.shares_code_with(test)) else panic("itself"))
}

test "tests share their code just if they come from one written method" (steps: Steps) {
  set_time_limit(120s)  // Each run starts a process.
  var checks = "", names = List<Text>(), written_in = List<Int>()
  for at, step in steps {
    way: Way = if at == 0 { :written } else { step.way }
    earlier = step.earlier % max(at, 1)
    old_name = if way is :written { "test_it" } else { names[earlier] }
    name = if way is :renamed { "test_{at}" } else { old_name }

    var value = "Test{earlier}.{old_name}", method = ""
    for wrapper in step.wrappers {
      value = "{wrapper.code}({value})"
      method.add("  @{wrapper.code}\n")
    }

    method.add("  def {name}(self): pass")
    checks.add(match way {
      :written => "class Test{at}:\n{method}\n"
      :overridden => "class Test{at}(Test{earlier}):\n{method}\n"
      :inherited => "class Test{at}(Test{earlier}): pass\n"
      :patched => "@mock.patch.dict(os.environ)\nclass Test{at}(Test{earlier}): pass\n"
      :rewrapped => "class Test{at}(Test{earlier}): pass\nTest{at}.{name} = {value}\n"
      :borrowed | :renamed => "class Test{at}:\n  {name} = {value}\n"
    })

    names.push(name)
    written_in.push(if way is :written | :overridden { at } else { written_in[earlier] })
  }

  expect first_sharers(checks) == written_in
}

test "functions share their code just if they come from one written function" {
  wrap = each(Wrapper.all).code
  checks = """
    @{wrap}
    def test_a(): pass
    @{wrap}
    def test_b(): pass
    test_c, test_d = test_a, {wrap}(test_b)
    def check(): pass
    def other(): pass
    test_e, test_f, test_g = {wrap}(check), {wrap}(other), check
    test_h, test_i = {wrap}(lambda: 1), {wrap}(lambda: 2)
    """
  expect first_sharers(checks) == [0, 1, 0, 1, 4, 5, 4, 7, 8]
}

test "tests that one function makes share their code" {
  maker = each(
    "def make(f):\n def test(): f()\n return test",
    "def make(f): return lambda: f()",
    "def make(f):\n @bare\n def test(): helper(f)\n return test",
    "def check(f): f()\ndef make(f): return functools.partial(check, f)",
    "make = Holder",
    "def make(f, same=lambda g: g): return lambda: same(f)",
    "def check(g): g()\ndef make(f): return functools.partial(check, helper)",
  )
  expect first_sharers("import calc\n{maker}\ntest_a, test_b = make(calc.fee), make(calc.tax)")
    == [0, 0]
}

test "a decorated test is the one that's written, whatever the decorator holds or hides" {
  checks = """
    kept = \{}
    def hidden(f):
      key = len(kept); kept[key] = f
      return lambda: kept[key]()
    @hidden
    def test_a(): pass
    @hidden
    def test_b(): pass
    @after(test_a)
    def test_c(): pass
    @functools.wraps(test_b)
    def test_d(): pass
    test_e, test_f = bare(test_b), test_c
    """
  expect first_sharers(checks) == [0, 1, 2, 3, 1, 2]
}

test "a redundant test that has a kept test's method by inheritance says so" {
  test_a = """
    from fee import fee

    class TestSmall:
        x, want = 0, 0

        def setup_method(self):
            self.got = fee(self.x)

        def test_value(self):
            assert self.got == self.want

    class TestEdge(TestSmall):
        x = 10

        def test_sign(self):
            assert self.got >= 0
    """
  test_b = """
    import test_a

    class TestAbove(test_a.TestSmall):
        x, want = 11, 16

    class TestLarge(test_a.TestSmall):
        x, want = 20, 25
    """
  expected = """
    The full suite catches 6 of 6 bugs, with 5 tests and 15 steps.
    The smaller suite catches the same, with 2 tests and 6 steps.

    Keep (2):
      test_a.py::TestEdge::test_value   catches 3 bugs  dropping it loses #3 #6
      test_b.py::TestAbove::test_value  catches 4 bugs  dropping it loses #1 #2 #5

    Redundant (3):
      test_a.py::TestSmall::test_value  is covered by test_a.py::TestEdge::test_value; keep its code for test_a.py::TestEdge::test_value
      test_a.py::TestEdge::test_sign    catches nothing
      test_b.py::TestLarge::test_value  is covered by test_b.py::TestAbove::test_value; keep its code for test_a.py::TestEdge::test_value
    """
  expect report_on([("fee.py", fee), ("test_a.py", test_a), ("test_b.py", test_b)]) == expected
}

test "each kind of redundant test says if its code is needed, and only then" {
  tests = """
    from fee import fee
    class Base:
        def test(self): assert self.x is None or fee(self.x) == self.want
    class TestIdle(Base): x = None
    class TestKept(Base): x, want = 11, 16
    class TestSame(TestKept): pass
    class TestOwn(TestKept):
        def test(self): assert fee(11) == 16
    class Base:
        def test(self): pass
    class TestNamesake(Base): pass
    def test(): pass
    """
  expected = """
    Redundant (5):
      TestIdle::test      catches nothing; keep its code for TestKept::test
      TestSame::test      catches the same bugs as TestKept::test; keep its code for TestKept::test
      TestOwn::test       catches the same bugs as TestKept::test
      TestNamesake::test  catches nothing
      test                catches nothing

    """
  expect report_on([("fee.py", fee), ("test_fee.py", tests)]).contains(expected)
}

test "a redundant test says if a patched subclass has its code" {
  module = """
    import os

    def gross(net):
        if os.environ.get("REGION") == "EU":
            return net + 20
        return net
    """
  tests = """
    import os, unittest
    from unittest import mock
    from vat import gross

    class TestHome(unittest.TestCase):
        expected = 100

        def test_gross(self):
            self.assertEqual(gross(100), self.expected)

    @mock.patch.dict(os.environ, REGION="EU")
    class TestEU(TestHome):
        expected = 120

    @mock.patch.dict(os.environ, REGION="US")
    class TestUS(TestHome):
        def test_gross(self):
            self.assertEqual(gross(50), 50)
    """
  expected = """
    The full suite catches 3 of 3 bugs, with 3 tests and 6 steps.
    The smaller suite catches the same, with 1 test and 2 steps.

    Keep (1):
      TestEU::test_gross  catches 3 bugs  dropping it loses #1 #2 #3

    Redundant (2):
      TestHome::test_gross  is covered by TestEU::test_gross; keep its code for TestEU::test_gross
      TestUS::test_gross    catches the same bugs as TestHome::test_gross
    """
  expect report_on([("vat.py", module), ("test_vat.py", tests)]) == expected
}

test "a borrowed method shares its code, and another under the same decorator doesn't" {
  module = """
    def fee(n):
        return n * 2
    """
  tests = """
    import unittest
    from fee import fee

    def logged(method):
        def wrapper(self):
            return method(self)
        return wrapper

    class TestFree(unittest.TestCase):
        n = 0

        @logged
        def test_fee(self):
            self.assertEqual(fee(self.n), self.n + self.n)

        @logged
        def test_name(self):
            self.assertEqual(fee.__name__, "fee")

    class TestPaid(unittest.TestCase):
        n = 3
        test_fee = TestFree.test_fee
    """
  expected = """
    The full suite catches 2 of 2 bugs, with 3 tests and 8 steps.
    The smaller suite catches the same, with 1 test and 3 steps.

    Keep (1):
      TestPaid::test_fee  catches 2 bugs  dropping it loses #1 #2

    Redundant (2):
      TestFree::test_fee   catches nothing; keep its code for TestPaid::test_fee
      TestFree::test_name  catches nothing
    """
  expect report_on([("fee.py", module), ("test_fee.py", tests)]) == expected
}
