// Tests of listing folders. Python runs in this project's own folder, which it may not list.
import ./helpers/samples { endings }

const imports = "import glob, os, pathlib, pkgutil, posix, sys, threading\n"

// Each of these lists FOLDER.
const means: List<Text> = [
  "os.listdir(FOLDER)",
  "posix.listdir(os.fsencode(FOLDER))",
  "list(os.scandir(pathlib.Path(FOLDER)))",
  "next(os.walk(FOLDER), None)",
  "next(os.fwalk(FOLDER))",
  "os.listdir(os.open(FOLDER, os.O_RDONLY))",
  "glob.glob(FOLDER + '/*.txt')",
  "next(glob.iglob('*/*', root_dir=FOLDER), None)",
  "list(pathlib.Path(FOLDER).glob('*.txt'))",
  "next(pathlib.Path(FOLDER).rglob('*'), None)",
  "list(pathlib.Path(FOLDER).iterdir())",
  "list(pkgutil.iter_modules([FOLDER]))",
]

// Each of these does DEED somewhere in a run of its one test.
const places: List<Text> = [
  "def test(): DEED",
  "def test():\n try: DEED\n except BaseException: pass",
  "def test():\n try: DEED\n finally: assert sys.exc_info()[0] is None",
  "def setup_module(): DEED\ndef test(): pass",
  "def teardown_function(): DEED\ndef test(): pass",
  "def test(): t = threading.Thread(target=lambda: DEED); t.start(); t.join()",
]

test "a test needs a listing just if it's refused one, by any means and wherever it is" {
  (folder, is_refused) = each(("'src'", true), ("os.path.dirname(glob.__file__)", false))
  checks = imports + each(places).replace("DEED", each(means).replace("FOLDER", folder))
  [ending] = endings(checks) else panic("it has one test")
  expect if is_refused { ending == "needs a folder listing" } else { ending.starts_with("passed") }
}

test "the working folder can't be listed under any name, and the next test is unharmed" {
  folder = each("", "'.'", "os.getcwd()", "os.path.dirname(__file__)")
  expect endings("import os\ndef test_a(): os.listdir({folder})\ndef test_b(): pass")
    == ["needs a folder listing", "passed in 1"]
}

test "a test needs no listing to import, to be refused something else, or to use a mock" {
  body = each(
    "sys.path.insert(0, 'src'); import colorsys",
    "sys.path.insert(0, '.'); assert importlib.util.find_spec('lost') is None",
    "assert glob.glob('lost/*') == glob.glob('README.md/*') == []",
    "with pytest.raises(FileNotFoundError): os.listdir('lost')",
    "with pytest.raises(ValueError): os.listdir(chr(0))",
    "with pytest.raises(PermissionError): open('README.md')",
    "with pytest.raises(PermissionError): os.open('README.md', os.O_RDONLY)",
    "with pytest.raises(OSError): tempfile.TemporaryFile(dir='src')",
    "with mock.patch('os.listdir', return_value=['a']): assert os.listdir('src') == ['a']",
  )
  checks =
    "import importlib.util, pytest, tempfile\nfrom unittest import mock\ndef test():\n {body}"
  expect endings(imports + checks) == ["passed in 1"]
}

test "a refused listing is noticed while the test has patched other things" {
  patched = each("os.open", "os.close", "os.stat", "sys._getframe", "builtins.isinstance")
  checks = """
    import builtins, os, sys
    def test():
      usual, {patched} = {patched}, None
      try: os.listdir('src')
      finally: {patched} = usual
    """
  expect endings(checks) == ["needs a folder listing"]
}
