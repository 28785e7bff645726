// Tests of suites that are written for pytest.
import ./helpers/command { fee, report_on, run_on }
import ./helpers/samples { Sample, endings, noted, titles }

// Runs one test, which has this body.
fn ending(body: Str) -> Text {
  endings("import pytest\ndef test():\n " + body.replace("\n", "\n "))[0]
}

test "raises accepts the error that it expects" {
  body = each(
    "with pytest.raises(LookupError): [][0]",
    "with pytest.raises((KeyError, IndexError), match='out of r.nge$'): [][0]",
    "with pytest.raises(SystemExit) as caught: raise SystemExit(2)\nassert caught.value.code == 2",
    "caught = pytest.raises(ValueError, int, '9', base=8)\nassert caught.type is ValueError",
    "assert pytest.raises(ValueError, int, 'x').match('literal')",
    "with pytest.raises(pytest.fail.Exception): pytest.fail('no')",
    "e = KeyError(); e.add_note('later')\nwith pytest.raises(KeyError, match='later'): raise e",
  )
  expect ending(body) == "passed in 1"
}

test "raises, fail and skip end a test as they do in pytest" {
  (body, start) = each(
    ("with pytest.raises(Exception): pass", "failed: Failed: DID NOT RAISE <class 'Exception'>"),
    ("with pytest.raises(KeyError): [][0]", "failed: IndexError"),
    ("with pytest.raises(IndexError, match='^out'): [][0]", "failed: AssertionError: Regex"),
    ("with pytest.raises(IndexError, check=callable): [][0]", "failed: AssertionError: check"),
    ("pytest.raises(TypeError, 'text')", "failed: TypeError"),
    ("with pytest.raises(Exception): pytest.fail('no')", "failed: Failed: no"),
    ("with pytest.raises(Exception): pytest.skip('later')", "not run: Skipped: later"),
    ("with pytest.raises(BaseException):\n while True: pass", "out of steps"),
  )
  expect ending(body).starts_with(start)
}

test "pytest's skip only skips the subtest that it's in" {
  checks = """
    import pytest, unittest
    class Sums(unittest.TestCase):
      def test(self):
        with self.subTest(): pytest.skip()
    """
  expect endings(checks) == ["passed in 1"]
}

test "a test that needs something unavailable says so, whatever it does with the error" {
  (use, name) = each(
    ("pytest.warns", "pytest.warns"),
    ("from pytest import xfail", "pytest.xfail"),
    ("import _pytest.monkeypatch", "_pytest"),
    ("pytest.raises(ValueError, int, 'x').traceback", "ExceptionInfo.traceback"),
  )
  then = each("raise", "pass", "assert False", "pytest.skip()", "test()")
  expect ending("try: {use}\nexcept BaseException: {then}") == "needs {name}"
}

test "a test needs what its set-up or tear-down does" {
  name = each("setup_module", "setup_function", "teardown_function", "teardown_module")
  expect endings("import pytest\ndef {name}(): pytest.warns\ndef test(): pass")
    == ["needs pytest.warns"]
}

test "no test is affected by what an earlier one needed, or did to pytest" {
  checks = """
    from pytest import *
    import inspect, pytest
    def test_a(): pytest.fail = None; pytest.warns
    def test_b(): assert fail and inspect.getmodule(test_b.__code__)
    """
  expect endings(checks) == ["needs pytest.warns", "passed in 1"]
}

test "a file that skips itself is listed, and isn't run" {
  checks = "import pytest\npytest.skip('later', allow_module_level=True)\ndef test(): pass"
  expect titles(checks) == ["(whole file)"] and endings(checks) == ["not run: Skipped: later"]
}

fn approx_ending(check: Str) -> Text {
  imports =
    "from decimal import Decimal as D; from fractions import Fraction; from math import inf, nan"
  ending("{imports}\napprox = pytest.approx\nassert {check}")
}

test "approx has pytest's tolerances" {
  checks: List<Text> = [
    "0.1 + 0.2 == approx(0.3) and approx(1) == 1 + 9e-7 and 1 + 2e-6 != approx(1)",
    "9e-13 == approx(0) and 2e-12 != approx(0)",
    "109 == approx(100, rel=0.1) and 100 != approx(90.5, 0.1)",
    "1 + 1e-8 != approx(1, abs=1e-12) and 1 + 1e-8 == approx(1, rel=1e-6, abs=1e-12)",
    "inf == approx(inf) and 1e308 != approx(inf) and inf != approx(1e308)",
    "nan != approx(nan) and nan == approx(nan, nan_ok=True) and 1 != approx(nan, nan_ok=True)",
    "(0.1 + 0.2, None, 'a') == approx([0.3, None, 'a']) and [1] != approx([1, 1]) != 1",
    "dict(a=0.1 + 0.2) == approx(dict(a=0.3)) and dict(a=1, b=1) != approx(dict(a=1)) != [1]",
    "D('1.0000001') == approx(D(1)) != D('1.1') and Fraction(1, 3) == approx(0.3333333)",
    "1j + 1e-9 == approx(1j) and 1 != approx(True) and None != approx(0) and 'a' != approx('b')",
  ]
  expect approx_ending(each(checks)) == "passed in 1"
}

test "approx refuses what pytest's does" {
  (check, error) = each(
    ("approx(1)", "AssertionError"),
    ("[[1]] == approx([[1]])", "TypeError"),
    ("[1] == approx(set([1]))", "TypeError"),
    ("2 != approx(1, rel=-1)", "ValueError"),
  )
  expect approx_ending(check).starts_with("failed: {error}")
}

// Each of these has one test, which MARK applies to.
const marked_places: List<Text> = [
  "@MARK\ndef test(): pass",
  "pytestmark = MARK\ndef test(): pass",
  "pytestmark = [pytest.mark.slow, MARK]\nclass Sums(unittest.TestCase):\n def test(self): pass",
  "@MARK\nclass Base: pass\n@pytest.mark.slow\nclass TestSums(Base):\n def test(self): pass",
  "class TestSums:\n pytestmark = MARK\n class TestInner:\n  def test(self): pass",
  "class TestSums:\n @MARK\n @staticmethod\n def test(): pass",
]

test "a mark means the same on a test, a class or a file" {
  (mark, expected) = each(
    ("skip", "not run: is marked as skipped"),
    ("skip('')", "not run: is marked as skipped"),
    ("skipif(1 < 2, reason='no')", "not run: is marked as skipped"),
    ("skipif('sys and unittest')", "not run: is marked as skipped"),
    ("skipif('1 > 2')", "passed in 1"),
    ("skipif(condition=False, reason='no')", "passed in 1"),
    ("xfail(reason='no', strict=True)", "not run: is expected to fail"),
    ("xfail(False, reason='no')", "passed in 1"),
    ("slow(3, by='far')", "passed in 1"),
    ("filterwarnings('error')", "needs pytest.mark.filterwarnings"),
    ("skipif('config.getoption(0)')", "needs config"),
  )
  place = each(marked_places).replace("MARK", "pytest.mark.{mark}")
  expect noted("import pytest, unittest\ndef setup_module(): note('module')\n{place}")
    == (expected, if expected == "passed in 1" { "module" } else { "" })
}

test "a class's mark doesn't reach the class that it inherits from" {
  checks = """
    import pytest
    @pytest.mark.slow
    class TestBase:
      def test(self): pass
    @pytest.mark.skip
    @pytest.mark.xfail
    class TestLater(TestBase): pass
    """
  expect endings(checks) == ["passed in 1", "not run: is marked as skipped"]
}

test "a file whose import needs something unavailable is refused, even if it swallows the error" {
  tests = each(
    "import pytest\nmath = pytest.importorskip('math')\ndef test(): pass",
    "try: from pytest import importorskip\nexcept BaseException: pass\ndef test(): pass",
  )
  refusal = run_on([("fee.py", fee), ("test_fee.py", tests)]).refusal()
  expect refusal.contains("it needs pytest.importorskip, which isn't available")
}

test "a test that never ends, is async or needs pytest.exit with a bug has no credit" {
  module = """
    def fee(n):
        return n * 2
    """
  tests = """
    import pytest
    from fee import fee

    def test_double():
        assert fee(3) == 6

    def test_endless():
        while True:
            pass

    async def test_later():
        assert fee(1) == 2

    def test_gives_up():
        if fee(1) != 2:
            pytest.exit("broken")
    """
  expected = """
    The full suite catches 2 of 2 bugs, with 4 tests and 2 steps.
    The smaller suite catches the same, with 1 test and 2 steps.

    Keep (1):
      test_double  catches 2 bugs  dropping it loses #1 #2

    No credit, for failing on the original (3):
      test_endless   ran out of steps (see --steps)
      test_later     only a plain function can be run as a test
      test_gives_up  needs pytest.exit, which isn't available
    """
  expect report_on([("fee.py", module), ("test_fee.py", tests)]) == expected
}
