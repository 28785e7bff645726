// Tests of the warnings that a test sees.
import ./helpers/command { report_on }
import ./helpers/samples { endings }

const start = """
  import contextlib, gc, io, os, unittest, warnings
  def count(kind, times=1):
    with warnings.catch_warnings(record=True) as seen:
      for _ in range(times): warnings.warn("old", kind)
    return len(seen)

  """

// Each of these is a test with the body BODY.
const as_function = "def test_b():\n  BODY"
const as_case = "class TestB(unittest.TestCase):\n def test(self):\n  BODY"

fn expect_to_pass(checks: Str) {
  all = endings(start + checks)
  expect not all.is_empty() and all.all(ending => ending.starts_with("passed"))
}

test "a test sees each kind of warning that it doesn't filter, whatever came before it" {
  before = each(
    "",
    "def test_a(): warnings.simplefilter('ignore')",
    "def test_a(): warnings.simplefilter('error')",
    "def test_a(): warnings.catch_warnings(action='ignore').__enter__()",
    "warnings.simplefilter('ignore')",
    "warnings.simplefilter('error')",
  )
  body = """
    for kind in KINDS: assert count(kind) == 1, kind
      warnings.simplefilter('ignore', DeprecationWarning)
      assert count(DeprecationWarning) == 0
    """
  kinds = """
    KINDS = [Warning, *Warning.__subclasses__()]
    assert len(KINDS) > 10 and all(count(kind) == 1 for kind in KINDS)
    """
  expect_to_pass("{kinds}\n{before}\n" + each(as_function, as_case).replace("BODY", body))
}

test "a warning alone fails no test, unless the test asks for that" {
  style = each(as_function, as_case)
  warn = "warnings.warn('old', DeprecationWarning)"
  expect_to_pass("{warn}\n" + style.replace("BODY", warn))
  expect endings(start + style.replace("BODY", "warnings.simplefilter('error'); {warn}"))
    == ["failed: DeprecationWarning: old"]
}

test "a warning is repeated and shown as under the test's usual runner" {
  (style, times, is_shown) = each((as_function, 2, "False"), (as_case, 1, "True"))
  body = """
    assert (count(DeprecationWarning, 2), count(UserWarning, 2)) == ({times}, 1)
      with contextlib.redirect_stderr(io.StringIO()) as shown: warnings.warn('old', FutureWarning)
      assert bool(shown.getvalue()) == {is_shown}
    """
  expect_to_pass(style.replace("BODY", body))
}

test "a test sees no warning about a file that an earlier run's import left open" {
  body = "with warnings.catch_warnings(record=True) as seen: gc.collect()\n  assert seen == []"
  expect_to_pass("log = open(os.devnull)\ndef test_a(): pass\n" + as_function.replace("BODY", body))
}

test "a test that records warnings sees a deprecation" {
  module = """
    import warnings

    def fee(n, old=False):
        if old:
            warnings.warn("old is going", DeprecationWarning)
        return n
    """
  tests = """
    import unittest, warnings
    from fee import fee

    class TestFee(unittest.TestCase):
        def test_no_warning(self):
            with warnings.catch_warnings(record=True) as seen:
                fee(3)
            self.assertEqual(seen, [])

        def test_unwatched(self):
            self.assertEqual(fee(3, old=True), 3)

        def test_warning(self):
            with warnings.catch_warnings(record=True) as seen:
                fee(3, old=True)
            self.assertEqual(len(seen), 1)
    """
  expected = """
    The full suite catches 1 of 1 bug, with 3 tests and 6 steps.
    The smaller suite catches the same, with 1 test and 2 steps.

    Keep (1):
      TestFee::test_no_warning  catches 1 bug  dropping it loses #1

    Redundant (2):
      TestFee::test_unwatched  catches nothing
      TestFee::test_warning    catches nothing
    """
  expect report_on([("fee.py", module), ("test_fee.py", tests)]) == expected
}

test "a module may be named warnings" {
  tests = "import warnings\ndef test_level(): assert warnings.LEVEL == 2"
  expect report_on([("warnings.py", "LEVEL = 2"), ("test_it.py", tests)]).contains("1 of 1 bug")
}
