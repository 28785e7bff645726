// Tests of suites that are written for pytest.
import ./suites { Suite, endings, noted, titles }

// Runs one test, which has this body.
fn ending(body: Str) -> Text {
  endings("import pytest\ndef test():\n " + body.replace("\n", "\n "))[0]
}

test "raises accepts the error that it expects" {
  body = each(
    "with pytest.raises(LookupError): [][0]",
    "with pytest.raises((KeyError, IndexError), match='out of r.nge$'): [][0]",
    "with pytest.raises(SystemExit) as caught: raise SystemExit(2)\nassert caught.value.code == 2",
    "caught = pytest.raises(ValueError, int, '9', base=8)\nassert caught.type is ValueError",
    "assert pytest.raises(ValueError, int, 'x').match('literal')",
    "with pytest.raises(pytest.fail.Exception): pytest.fail('no')",
    "e = KeyError(); e.add_note('later')\nwith pytest.raises(KeyError, match='later'): raise e",
  )
  expect ending(body) == "passed in 1"
}

test "raises, fail and skip end a test as they do in pytest" {
  (body, start) = each(
    ("with pytest.raises(Exception): pass", "failed: Failed: DID NOT RAISE <class 'Exception'>"),
    ("with pytest.raises(KeyError): [][0]", "failed: IndexError"),
    ("with pytest.raises(IndexError, match='^out'): [][0]", "failed: AssertionError: Regex"),
    ("with pytest.raises(IndexError, check=callable): [][0]", "failed: AssertionError: check"),
    ("pytest.raises(TypeError, 'text')", "failed: TypeError"),
    ("with pytest.raises(Exception): pytest.fail('no')", "failed: Failed: no"),
    ("with pytest.raises(Exception): pytest.skip('later')", "not run: Skipped: later"),
    ("with pytest.raises(BaseException):\n while True: pass", "out of steps"),
  )
  expect ending(body).starts_with(start)
}

test "pytest's skip only skips the subtest that it's in" {
  checks = """
    import pytest, unittest
    class Sums(unittest.TestCase):
      def test(self):
        with self.subTest(): pytest.skip()
    """
  expect endings(checks) == ["passed in 1"]
}

test "a test that needs something unavailable says so, whatever it does with the error" {
  (use, name) = each(
    ("pytest.warns", "pytest.warns"),
    ("from pytest import xfail", "pytest.xfail"),
    ("import _pytest.monkeypatch", "_pytest"),
    ("pytest.raises(ValueError, int, 'x').traceback", "ExceptionInfo.traceback"),
  )
  then = each("raise", "pass", "assert False", "pytest.skip()", "test()")
  expect ending("try: {use}\nexcept BaseException: {then}") == "needs {name}"
}

test "a test needs what its set-up or tear-down does" {
  name = each("setup_module", "setup_function", "teardown_function", "teardown_module")
  expect endings("import pytest\ndef {name}(): pytest.warns\ndef test(): pass")
    == ["needs pytest.warns"]
}

test "no test is affected by what an earlier one needed, or did to pytest" {
  checks = """
    from pytest import *
    import inspect, pytest
    def test_a(): pytest.fail = None; pytest.warns
    def test_b(): assert fail and inspect.getmodule(test_b.__code__)
    """
  expect endings(checks) == ["needs pytest.warns", "passed in 1"]
}

test "a file that skips itself is listed, and isn't run" {
  checks = "import pytest\npytest.skip('later', allow_module_level=True)\ndef test(): pass"
  expect titles(checks) == ["(whole file)"] and endings(checks) == ["not run: Skipped: later"]
}
