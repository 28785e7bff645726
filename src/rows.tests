// Tests of parametrize, and of the other arguments that a test may ask for.
import ./helpers/command { fee, report_on }
import ./helpers/samples { Sample, endings, titles }

fn parametrized(arguments: Str, body: Str = "pass") -> Text {
  "import enum, pytest, re\n@pytest.mark.parametrize({arguments})\ndef test(x, *y, **z): {body}"
}

test "rows are named as pytest names them" {
  (arguments, ids) = each(
    ("'x', [1, -2.5, None, True, 1j, '']", "1|-2.5|None|True|1j|"),
    (`'x', ['é\n\\', b'\xff\t', re.compile('a+')]`, `\xe9\n\\|\xff\t|a+`),
    ("'x', [[1], (1, 2), int, len, enum.Enum('Color', 'RED').RED]", "x0|x1|int|len|Color.RED"),
    ("['x'], [(1,), [[]]]", "1|x1"),
    ("'x', [1, 1, 'a', 'a', 'a0', '1_0']", "1_1|1_2|a1|a2|a0|1_0"),
    ("'x', [1, 2, pytest.param(3, id='own')], ids=['one', None, 'three']", "one|2|own"),
    ("'x', [1, 2, 3], ids=lambda n: [0, 'one', None, []][n]", "one|2|3"),
    ("argvalues=(n for n in 'ab'), argnames='x'", "a|b"),
    ("'x', set('fedcba')", "a|b|c|d|e|f"),
  )
  checks = parametrized(arguments)
  expect titles(checks) == ids.split('|').map(id => "test[{id}]")
  expect endings(checks).all(ending => ending == "passed in 1")
}

test "the nearest mark changes slowest, and each row gets its own values" {
  checks = """
    import pytest
    pytestmark = pytest.mark.parametrize("z", iter([5]))
    @pytest.mark.parametrize("y", [3, 4])
    class TestSums:
      @pytest.mark.parametrize("w, x", [(0, 1), pytest.param(0, 2, marks=[pytest.mark.slow])])
      def test(self, z, y, x, w, unused=0): pytest.fail(f"\{w}-\{x}-\{y}-\{z}")
    def test(z): pytest.fail(z)
    """
  ids = ["0-1-3-5", "0-1-4-5", "0-2-3-5", "0-2-4-5"]
  expect titles(checks) == ids.map(id => "TestSums::test[{id}]") + ["test[5]"]
  expect endings(checks) == ids.map(id => "failed: Failed: {id}") + ["failed: Failed: 5"]
}

test "no two rows have the same name, even if their parts run together" {
  values = "['1', '1-1', '1', '1_0', '1-1_0', '', '', '0', '-']"
  names = titles(
    parametrized("'x', {values})\n@pytest.mark.parametrize('w', {values}").replace("(x,", "(w, x,")
  )
  expect names.size == 81 and Set.of(names).size == 81
}

test "with a bug, a row is found by its position, or else isn't run" {
  checks = "import calc\n" + parametrized("'x', calc.ROWS", "assert x == 1, x")
  tests = Sample { calc: "ROWS = [1, 2]", checks }.tests()
  expect Sample { calc: "ROWS = [2, 1, 3]", checks }.endings(tests)
    == ["failed: AssertionError: 2", "passed in 1"]
  expect Sample { calc: "ROWS = [1]", checks }.endings(tests)
    == ["passed in 1", "not run: there is no such row"]
}

test "a test with no rows, or with indirect ones, isn't run" {
  expect endings(parametrized("'x', []")) == ["not run: is marked as skipped"]
  expect endings(parametrized("'x', [1], indirect=True")) == ["needs indirect parametrization"]
}

test "a test needs an argument that nothing supplies" {
  checks = each(
    "def test(x, y): pass",
    "def test(*, x): pass",
    "test = functools.partial(lambda w, x: 0, 1)",
    "class TestSums:\n def test(self, x): pass",
    "class Sums(unittest.TestCase):\n @pytest.mark.parametrize('x', [1])\n def test(self, x): pass",
    "@mock.patch('os.getcwd')\ndef test(getcwd, x): pass",
    "class Sums(unittest.TestCase):\n @mock.patch('os.sep', '')\n def test(self, x): pass",
  )
  expect endings("import functools, pytest, unittest\nfrom unittest import mock\n{checks}")
    == ["needs x"]
}

test "a decorator may supply a test's arguments" {
  checks = each(
    "@mock.patch('os.getcwd')\ndef test(getcwd): pass",
    "@mock.patch.multiple('os', getcwd=mock.DEFAULT)\ndef test(getcwd): pass",
    "@pytest.mark.parametrize('x', [1])\n@mock.patch('os.getcwd')\ndef test(getcwd, x): assert x == 1",
    "@functools.wraps(lambda x: 0)\ndef test(): pass",
    "@functools.wraps(lambda x: 0)\ndef test(*arguments): pass",
  )
  expect endings("import functools, pytest\nfrom unittest import mock\n{checks}") == ["passed in 1"]
}

test "each row of parametrize is a test" {
  test_fee = """
    import pytest
    from fee import fee

    @pytest.mark.slow
    @pytest.mark.parametrize("x, want", [
        (20, 25),
        (11, 16),
        pytest.param(10, 0, id="edge"),
        pytest.param(10, 15, marks=pytest.mark.xfail),
    ])
    def test_fee(x, want):
        assert fee(x) == want

    @pytest.mark.parametrize("x", [0, 1])
    @pytest.mark.parametrize("kind", ["int", "float"])
    def test_small(kind, x):
        assert fee(float(x) if kind == "float" else x) == 0
    """
  expected = """
    The full suite catches 6 of 6 bugs, with 8 tests and 14 steps.
    The smaller suite catches the same, with 2 tests and 4 steps.

    Keep (2):
      test_fee[11-16]  catches 4 bugs  dropping it loses #1 #2 #5
      test_fee[edge]   catches 3 bugs  dropping it loses #3 #6

    Redundant (5):
      test_fee[20-25]      is covered by test_fee[11-16]; keep its code for test_fee[11-16]
      test_small[int-0]    is covered by test_fee[edge]
      test_small[int-1]    catches the same bugs as test_small[int-0]
      test_small[float-0]  catches the same bugs as test_small[int-0]
      test_small[float-1]  catches the same bugs as test_small[int-0]

    No credit, for failing on the original (1):
      test_fee[10-15]  is expected to fail
    """
  expect report_on([("fee.py", fee), ("test_fee.py", test_fee)]) == expected
}

test "a row whose value comes from the module catches a bug in that value" {
  tax = """
    RATE = 0.2

    def tax(pay):
        if pay < 0:
            raise ValueError("negative pay")
        return pay * RATE
    """
  test_tax = """
    import pytest
    from tax import RATE, tax

    @pytest.mark.parametrize("rate", [RATE])
    def test_rate(rate):
        assert rate == 0.2

    def test_negative():
        with pytest.raises(ValueError, match="negative"):
            tax(-1)

    def test_share():
        assert tax(3) == pytest.approx(0.6)

    def test_other_error():
        with pytest.raises(KeyError):
            tax(-1)

    @pytest.mark.skipif(True, reason="later")
    def test_zero():
        assert tax(0) == 0
    """
  expected = """
    The full suite catches 3 of 5 bugs, with 5 tests and 5 steps.
    The smaller suite catches the same, with 1 test and 2 steps.

    Keep (1):
      test_share  catches 3 bugs  dropping it loses #1 #3 #5

    Redundant (2):
      test_rate[0.2]  is covered by test_share
      test_negative   is covered by test_share

    No credit, for failing on the original (2):
      test_other_error  ValueError: negative pay (tax.py, line 5)
      test_zero         is marked as skipped

    Bugs that nothing caught (2):
      #2  tax.py:4:8   `pay < 0` -> `pay <= 0` in `if pay < 0:`
      #4  tax.py:4:14  `0` -> `1` in `if pay < 0:`

    Catches, with equivalent tests merged (3):
      test_rate[0.2]: #1
      test_negative: #3
      test_share: #1 #3 #5

    All bugs (5):
      #1  tax.py:1:8   `0.2` -> `1.2` in `RATE = 0.2`
      #2  tax.py:4:8   `pay < 0` -> `pay <= 0` in `if pay < 0:`
      #3  tax.py:4:8   `pay < 0` -> `pay >= 0` in `if pay < 0:`
      #4  tax.py:4:14  `0` -> `1` in `if pay < 0:`
      #5  tax.py:6:12  `pay * RATE` -> `pay / RATE` in `return pay * RATE`
    """
  expect report_on([("tax.py", tax), ("test_tax.py", test_tax)], ["--table"]) == expected
}
