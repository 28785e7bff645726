// Tests of parametrize, and of the other arguments that a test may ask for.
import ./helpers/samples { Sample, endings, titles }

fn parametrized(arguments: Str, body: Str = "pass") -> Text {
  "import enum, pytest, re\n@pytest.mark.parametrize({arguments})\ndef test(x, *y, **z): {body}"
}

test "rows are named as pytest names them" {
  (arguments, ids) = each(
    ("'x', [1, -2.5, None, True, 1j, '']", "1|-2.5|None|True|1j|"),
    (`'x', ['é\n\\', b'\xff\t', re.compile('a+')]`, `\xe9\n\\|\xff\t|a+`),
    ("'x', [[1], (1, 2), int, len, enum.Enum('Color', 'RED').RED]", "x0|x1|int|len|Color.RED"),
    ("['x'], [(1,), [[]]]", "1|x1"),
    ("'x', [1, 1, 'a', 'a', 'a0', '1_0']", "1_1|1_2|a1|a2|a0|1_0"),
    ("'x', [1, 2, pytest.param(3, id='own')], ids=['one', None, 'three']", "one|2|own"),
    ("'x', [1, 2, 3], ids=lambda n: [0, 'one', None, []][n]", "one|2|3"),
    ("argvalues=(n for n in 'ab'), argnames='x'", "a|b"),
    ("'x', set('fedcba')", "a|b|c|d|e|f"),
  )
  checks = parametrized(arguments)
  expect titles(checks) == ids.split('|').map(id => "test[{id}]")
  expect endings(checks).all(ending => ending == "passed in 1")
}

test "the nearest mark changes slowest, and each row gets its own values" {
  checks = """
    import pytest
    pytestmark = pytest.mark.parametrize("z", iter([5]))
    @pytest.mark.parametrize("y", [3, 4])
    class TestSums:
      @pytest.mark.parametrize("w, x", [(0, 1), pytest.param(0, 2, marks=[pytest.mark.slow])])
      def test(self, z, y, x, w, unused=0): pytest.fail(f"\{w}-\{x}-\{y}-\{z}")
    def test(z): pytest.fail(z)
    """
  ids = ["0-1-3-5", "0-1-4-5", "0-2-3-5", "0-2-4-5"]
  expect titles(checks) == ids.map(id => "TestSums::test[{id}]") + ["test[5]"]
  expect endings(checks) == ids.map(id => "failed: Failed: {id}") + ["failed: Failed: 5"]
}

test "no two rows have the same name, even if their parts run together" {
  values = "['1', '1-1', '1', '1_0', '1-1_0', '', '', '0', '-']"
  names = titles(
    parametrized("'x', {values})\n@pytest.mark.parametrize('w', {values}").replace("(x,", "(w, x,")
  )
  expect names.size == 81 and Set.of(names).size == 81
}

test "with a bug, a row is found by its position, or else isn't run" {
  checks = "import calc\n" + parametrized("'x', calc.ROWS", "assert x == 1, x")
  tests = Sample { calc: "ROWS = [1, 2]", checks }.tests()
  expect Sample { calc: "ROWS = [2, 1, 3]", checks }.endings(tests)
    == ["failed: AssertionError: 2", "passed in 1"]
  expect Sample { calc: "ROWS = [1]", checks }.endings(tests)
    == ["passed in 1", "not run: there is no such row"]
}

test "a test with no rows, or with indirect ones, isn't run" {
  expect endings(parametrized("'x', []")) == ["not run: is marked as skipped"]
  expect endings(parametrized("'x', [1], indirect=True")) == ["needs indirect parametrization"]
}

test "a test needs an argument that nothing supplies" {
  checks = each(
    "def test(x, y): pass",
    "def test(*, x): pass",
    "test = functools.partial(lambda w, x: 0, 1)",
    "class TestSums:\n def test(self, x): pass",
    "class Sums(unittest.TestCase):\n @pytest.mark.parametrize('x', [1])\n def test(self, x): pass",
    "@mock.patch('os.getcwd')\ndef test(getcwd, x): pass",
    "class Sums(unittest.TestCase):\n @mock.patch('os.sep', '')\n def test(self, x): pass",
  )
  expect endings("import functools, pytest, unittest\nfrom unittest import mock\n{checks}")
    == ["needs x"]
}

test "a decorator may supply a test's arguments" {
  checks = each(
    "@mock.patch('os.getcwd')\ndef test(getcwd): pass",
    "@mock.patch.multiple('os', getcwd=mock.DEFAULT)\ndef test(getcwd): pass",
    "@pytest.mark.parametrize('x', [1])\n@mock.patch('os.getcwd')\ndef test(getcwd, x): assert x == 1",
    "@functools.wraps(lambda x: 0)\ndef test(): pass",
    "@functools.wraps(lambda x: 0)\ndef test(*arguments): pass",
  )
  expect endings("import functools, pytest\nfrom unittest import mock\n{checks}") == ["passed in 1"]
}
