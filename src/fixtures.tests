// Tests of pytest's fixtures.
import ./helpers/command { fee, report_on }
import ./helpers/samples { endings, noted }

// Returns a fixture that notes its name on the way in and on the way out.
fn fixture(name: Str, arguments: Str = "", options: Str = "", indent: Str = "") -> Text {
  "{indent}@pytest.fixture({options})\n"
    + "{indent}def {name}({arguments}): note('{name}'); yield; note('/{name}')\n"
}

test "fixtures are made once each, in pytest's order, and are undone in reverse" {
  conftest = "import pytest\n" + fixture("far", options: "autouse=True") + fixture("unused")
  checks = "import pytest\n"
    + fixture("file", options: "autouse=True")
    + fixture("wide", options: "scope='session'")
    + fixture("base")
    + fixture("used", "base")
    + fixture("asked", "base, wide")
    + "@pytest.mark.usefixtures('used')\nclass TestSums:\n"
    + fixture("near", "self", "autouse=True", " ")
    + " def setup_class(cls): note('class')\n"
    + " def setup_method(self): note('method')\n"
    + " def test(self, asked): note('body')"
  expect noted(checks, conftest)
    == (
      "passed in 9",
      "class wide far file method near base used asked body /asked /used /base /near /file /far /wide",
    )
}

test "a TestCase runs inside its fixtures" {
  checks = "import pytest, unittest\n"
    + "class Sums(unittest.TestCase):\n"
    + fixture("near", "self", "autouse=True", " ")
    + " def setUp(self): note('setUp'); self.addCleanup(note, 'clean')\n"
    + " def test(self): note('body')"
  expect noted(checks) == ("passed in 3", "near setUp body clean /near")
}

test "the nearest fixture is used, and may use the one that it hides" {
  conftest = """
    import pytest
    @pytest.fixture
    def word(): return "far"
    @pytest.fixture(name="phrase")
    def make_phrase(word): return word + "!"
    """
  checks = """
    import pytest
    @pytest.fixture
    def word(word): return word + " file"
    class Base:
      @pytest.fixture
      def word(self, word): self.seen = word; return word + " class"
    class TestSums(Base):
      def test(self, phrase): assert (phrase, self.seen) == ("far file class!", "far file")
    def test_file(phrase): assert phrase == "far file!"
    @pytest.mark.parametrize("word", ["row"])
    def test_row(phrase): assert phrase == "row!"
    """
  expect endings(checks, conftest) == ["passed in 5", "passed in 4", "passed in 2"]
}

test "a fixture is made afresh, and isn't taken for a test or a set-up by its name" {
  checks = """
    import pytest
    @pytest.fixture(scope="session")
    def test_data(): return []
    @pytest.fixture(autouse=True)
    def setup_function(test_data): test_data.append(1)
    def test_a(test_data): assert test_data == [1]
    def test_b(test_data): assert test_data == [1]
    """
  expect endings(checks) == ["passed in 3", "passed in 3"]
}

test "a fixture that goes wrong decides the test, and the earlier ones are still undone" {
  (body, ending, ran) = each(
    ("raise KeyError", "failed: KeyError", ""),
    ("pytest.skip('no')", "not run: Skipped: no", ""),
    ("return; yield", "failed: ValueError: last did not yield a value", ""),
    ("yield; raise KeyError", "failed: KeyError", "body "),
    ("yield; yield", "failed: ValueError: last has more than one yield", "body "),
    ("yield; [0 for _ in range(98)]", "out of steps", "body "),
    ("return (1 / 0 for _ in 'a')", "passed in 3", "body "),
  )
  checks = "import pytest\n"
    + fixture("first")
    + "@pytest.fixture\ndef last(first): {body}\ndef test(last): note('body')"
  expect noted(checks) == (ending, "first {ran}/first")
}

test "a test isn't run without a fixture or a hook that applies to it" {
  (conftest, ending) = each(
    (fixture("size", options: "autouse=True, params=[1]"), "needs size"),
    (fixture("size", "request", "autouse=True"), "needs request"),
    (fixture("size", "other", "autouse=True") + fixture("other", "size"), "needs size"),
    (
      "@pytest.fixture(autouse=True)\nasync def size(): yield",
      "not run: only a plain function can be run as size",
    ),
    ("def pytest_runtest_setup(item): pass", "needs pytest_runtest_setup"),
    ("pytest_plugins = ['more']", "needs pytest_plugins"),
  )
  expect noted("def test(): note('body')", "import pytest\n{conftest}") == (ending, "")
}

test "what's unavailable only costs the tests that use it" {
  conftest = "import pytest\ndef pytest_configure(config): pass\n@pytest.fixture(params=[1])\ndef size(): pass"
  checks = """
    import pytest
    def test_a(size): pass
    @pytest.mark.usefixtures("capsys")
    def test_b(): pass
    def test_c(): pass
    """
  expect endings(checks, conftest) == ["needs size", "needs capsys", "passed in 1"]
}

test "fixtures come from the file and from conftest.py, and pytest's own are unavailable" {
  conftest = """
    import pytest
    from fee import fee

    @pytest.fixture(scope="session")
    def limit():
        return 20

    @pytest.fixture
    def above(limit):
        return limit + 1

    @pytest.fixture(autouse=True)
    def check():
        yield
        assert fee(0) == 0
    """
  test_fee = """
    import pytest
    from fee import fee

    @pytest.fixture
    def limit():
        return 10

    def test_above(above):
        assert fee(above) == 16

    def test_empty():
        pass

    def test_file(tmp_path):
        assert fee(10) == 0

    def test_warning():
        try:
            pytest.warns(UserWarning)
        except BaseException:
            pass
        assert fee(10) == 0
    """
  expected = """
    The full suite catches 5 of 6 bugs, with 4 tests and 9 steps.
    The smaller suite catches the same, with 1 test and 6 steps.

    Keep (1):
      test_above  catches 5 bugs  dropping it loses #1 #2 #4 #5 #6

    Redundant (1):
      test_empty  is covered by test_above

    No credit, for failing on the original (2):
      test_file     needs tmp_path, which isn't available
      test_warning  needs pytest.warns, which isn't available

    Bugs that nothing caught (1):
      #3  fee.py:2:21  `x > 10` -> `x >= 10` in `return x + 5 if x > 10 else 0`
    """
  expect report_on([("fee.py", fee), ("conftest.py", conftest), ("test_fee.py", test_fee)])
    == expected
}
