// Tests of listing folders. Python runs in this project's own folder, which it may not list.
import ./helpers/command { fee, report_on, run_on }
import ./helpers/samples { endings }

const imports = "import glob, os, pathlib, pkgutil, posix, sys, threading\n"

// Each of these lists FOLDER.
const means: List<Text> = [
  "os.listdir(FOLDER)",
  "posix.listdir(os.fsencode(FOLDER))",
  "list(os.scandir(pathlib.Path(FOLDER)))",
  "next(os.walk(FOLDER), None)",
  "next(os.fwalk(FOLDER))",
  "os.listdir(os.open(FOLDER, os.O_RDONLY))",
  "glob.glob(FOLDER + '/*.txt')",
  "next(glob.iglob('*/*', root_dir=FOLDER), None)",
  "list(pathlib.Path(FOLDER).glob('*.txt'))",
  "next(pathlib.Path(FOLDER).rglob('*'), None)",
  "list(pathlib.Path(FOLDER).iterdir())",
  "list(pkgutil.iter_modules([FOLDER]))",
]

// Each of these does DEED somewhere in a run of its one test.
const places: List<Text> = [
  "def test(): DEED",
  "def test():\n try: DEED\n except BaseException: pass",
  "def test():\n try: DEED\n finally: assert sys.exc_info()[0] is None",
  "def setup_module(): DEED\ndef test(): pass",
  "def teardown_function(): DEED\ndef test(): pass",
  "def test(): t = threading.Thread(target=lambda: DEED); t.start(); t.join()",
]

test "a test needs a listing just if it's refused one, by any means and wherever it is" {
  (folder, is_refused) = each(("'src'", true), ("os.path.dirname(glob.__file__)", false))
  checks = imports + each(places).replace("DEED", each(means).replace("FOLDER", folder))
  [ending] = endings(checks) else panic("it has one test")
  expect if is_refused { ending == "needs a folder listing" } else { ending.starts_with("passed") }
}

test "the working folder can't be listed under any name, and the next test is unharmed" {
  folder = each("", "'.'", "os.getcwd()", "os.path.dirname(__file__)")
  expect endings("import os\ndef test_a(): os.listdir({folder})\ndef test_b(): pass")
    == ["needs a folder listing", "passed in 1"]
}

test "a test needs no listing to import, to be refused something else, or to use a mock" {
  body = each(
    "sys.path.insert(0, 'src'); import colorsys",
    "sys.path.insert(0, '.'); assert importlib.util.find_spec('lost') is None",
    "assert glob.glob('lost/*') == glob.glob('README.md/*') == []",
    "with pytest.raises(FileNotFoundError): os.listdir('lost')",
    "with pytest.raises(ValueError): os.listdir(chr(0))",
    "with pytest.raises(PermissionError): open('README.md')",
    "with pytest.raises(PermissionError): os.open('README.md', os.O_RDONLY)",
    "with pytest.raises(OSError): tempfile.TemporaryFile(dir='src')",
    "with mock.patch('os.listdir', return_value=['a']): assert os.listdir('src') == ['a']",
  )
  checks =
    "import importlib.util, pytest, tempfile\nfrom unittest import mock\ndef test():\n {body}"
  expect endings(imports + checks) == ["passed in 1"]
}

test "a refused listing is noticed while the test has patched other things" {
  patched = each("os.open", "os.close", "os.stat", "sys._getframe", "builtins.isinstance")
  checks = """
    import builtins, os, sys
    def test():
      usual, {patched} = {patched}, None
      try: os.listdir('src')
      finally: {patched} = usual
    """
  expect endings(checks) == ["needs a folder listing"]
}

// Python runs in this project's own folder, so src/ stands for the folder of cases.
test "a test that loops over a folder of cases needs a listing" {
  module = """
    def fee(n):
        return 5 if n > 10 else 0
    """
  tests = """
    import glob, os, pathlib
    from fee import fee

    def check(path):
        n, expected = map(int, pathlib.Path(path).read_text().split())
        assert fee(n) == expected

    def test_recorded():
        for path in (pathlib.Path(__file__).parent / "src").glob("*.txt"):
            check(path)

    def test_pattern():
        for path in glob.glob("src/*.txt"):
            check(path)

    def test_listed():
        for name in os.listdir("src"):
            check("src/" + name)

    def test_zero():
        import xml.dom.minidom
        assert fee(0) == 0
    """
  expected = """
    The full suite catches 2 of 5 bugs, with 4 tests and 2 steps.
    The smaller suite catches the same, with 1 test and 2 steps.

    Keep (1):
      test_zero  catches 2 bugs  dropping it loses #3 #5

    No credit, for failing on the original (3):
      test_recorded  needs a folder listing, which isn't available
      test_pattern   needs a folder listing, which isn't available
      test_listed    needs a folder listing, which isn't available

    Bugs that nothing caught (3):
      #1  fee.py:2:12  `5` -> `6` in `return 5 if n > 10 else 0`
      #2  fee.py:2:17  `n > 10` -> `n >= 10` in `return 5 if n > 10 else 0`
      #4  fee.py:2:21  `10` -> `11` in `return 5 if n > 10 else 0`
    """
  expect report_on([("fee.py", module), ("test_fee.py", tests)]) == expected
}

test "a file that lists a folder as it's imported is refused" {
  tests = """
    import glob
    from fee import fee

    PATHS = glob.glob("src/*.txt")

    def test_recorded():
        for path in PATHS:
            n, expected = map(int, open(path).read().split())
            assert fee(n) == expected
    """
  expect run_on([("fee.py", fee), ("test_fee.py", tests)]).refusal()
    == "earn-keep: can't import test_fee.py: it needs a folder listing, which isn't available"
}
