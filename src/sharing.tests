// Tests of which tests are found to share their code.
import ./helpers/samples { Sample }

const wrappers = """
  import functools, os, unittest
  from unittest import mock
  def helper(): pass
  def same(f): return f
  def wrapped(f):
    @functools.wraps(f)
    def wrapper(*given): return f(*given)
    return wrapper
  def bare(f):
    def wrapper(*given): return f(*given)
    return wrapper
  def narrow(f): return lambda: f()
  def misnamed(f):
    def test_wrapper(*given): return f(*given)
    return test_wrapper
  def by_default(f): return lambda *given, f=f: f(*given)
  def after(first):
    return lambda f: lambda *given: (first(), f(*given))
  class Holder:
    def __init__(self, f): self.f = f
    def __call__(self, *given): return self.f(*given)
  class Runner:
    __slots__ = ["f"]
    def __init__(self, f): self.f = f
    def run(self, *given): return self.f(*given)
  def bound(f): return Runner(f).run
  def partly(f): return functools.partial(lambda f, *given: f(*given), f)

  """

table Wrapper | code: Str {
  same        | "same"
  wrapped     | "wrapped"
  bare        | "bare"
  narrow      | "narrow"
  misnamed    | "misnamed"
  by_default  | "by_default"
  after       | "after(helper)"
  holder      | "Holder"
  bound       | "bound"
  partly      | "partly"
  partial     | "functools.partial"
  cached      | "functools.cache"
  static      | "staticmethod"
  patch       | "mock.patch('os.sep', '/')"
  patch_dict  | "mock.patch.dict(os.environ)"
}

// Each step adds a class with one test, which is written there or comes from an earlier class.
data Step { origin: Origin, earlier: Earlier, wrappers: Wrappers }
type Origin = written | overridden | inherited | patched | rewrapped | borrowed | renamed
type Earlier = Int where 0 <= it < 8
type Wrappers = List<Wrapper> where it.size <= 2
type Steps = List<Step> where it.size <= 8

// For each test, returns the position of the first that shares its code.
fn first_sharers(checks: Str) -> List<Int> {
  tests = Sample { calc: "def fee(): pass\ndef tax(): pass", checks: wrappers + checks }.tests()
  tests.map(test => tests.find_where(other => other.shares_code_with(test)) else panic("itself"))
}

test "tests share their code just if they come from one written method" (steps: Steps) {
  set_time_limit(120s)  // Each run starts a process.
  var checks = "", names = List<Text>(), written_in = List<Int>()
  for at, step in steps {
    origin: Origin = if at == 0 { :written } else { step.origin }
    earlier = step.earlier % max(at, 1)
    old_name = if origin is :written { "test_it" } else { names[earlier] }
    name = if origin is :renamed { "test_{at}" } else { old_name }

    var value = "Test{earlier}.{old_name}", method = ""
    for wrapper in step.wrappers {
      value = "{wrapper.code}({value})"
      method.add("  @{wrapper.code}\n")
    }

    method.add("  def {name}(self): pass")
    checks.add(match origin {
      :written => "class Test{at}:\n{method}\n"
      :overridden => "class Test{at}(Test{earlier}):\n{method}\n"
      :inherited => "class Test{at}(Test{earlier}): pass\n"
      :patched => "@mock.patch.dict(os.environ)\nclass Test{at}(Test{earlier}): pass\n"
      :rewrapped => "class Test{at}(Test{earlier}): pass\nTest{at}.{name} = {value}\n"
      :borrowed | :renamed => "class Test{at}:\n  {name} = {value}\n"
    })

    names.push(name)
    written_in.push(if origin is :written | :overridden { at } else { written_in[earlier] })
  }

  expect first_sharers(checks) == written_in
}

test "functions share their code just if they come from one written function" {
  wrap = each(Wrapper.all).code
  checks = """
    @{wrap}
    def test_a(): pass
    @{wrap}
    def test_b(): pass
    test_c, test_d = test_a, {wrap}(test_b)
    def check(): pass
    def other(): pass
    test_e, test_f, test_g = {wrap}(check), {wrap}(other), check
    test_h, test_i = {wrap}(lambda: 1), {wrap}(lambda: 2)
    """
  expect first_sharers(checks) == [0, 1, 0, 1, 4, 5, 4, 7, 8]
}

test "tests that one function makes share their code" {
  maker = each(
    "def make(f):\n def test(): f()\n return test",
    "def make(f): return lambda: f()",
    "def make(f):\n @bare\n def test(): helper(f)\n return test",
    "def check(f): f()\ndef make(f): return functools.partial(check, f)",
    "make = Holder",
    "def make(f, same=lambda g: g): return lambda: same(f)",
    "def check(g): g()\ndef make(f): return functools.partial(check, helper)",
  )
  expect first_sharers("import calc\n{maker}\ntest_a, test_b = make(calc.fee), make(calc.tax)")
    == [0, 0]
}

test "a decorated test is the one that's written, whatever the decorator holds or hides" {
  checks = """
    kept = \{}
    def hidden(f):
      key = len(kept); kept[key] = f
      return lambda: kept[key]()
    @hidden
    def test_a(): pass
    @hidden
    def test_b(): pass
    @after(test_a)
    def test_c(): pass
    @functools.wraps(test_b)
    def test_d(): pass
    test_e, test_f = bare(test_b), test_c
    """
  expect first_sharers(checks) == [0, 1, 2, 3, 1, 2]
}
