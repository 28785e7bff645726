#!/usr/bin/env python3
# Runs the built program on tests that try to get out of the sandbox, and watches from outside that
# none does. `stet test` has a sandbox of its own, so a test in src/ couldn't show this.
import os
import pathlib
import re
import select
import socket
import subprocess
import sys


def run(tests):
    lines = ["import calc, os, socket, subprocess, sys"]
    lines += [f"def test_{name}(): {body}" for name, body in tests.items()]
    pathlib.Path("checks.py").write_text("\n".join(lines))
    command = [os.environ["PROGRAM"], "calc.py", "checks.py"]
    return subprocess.run(command, capture_output=True, text=True, check=True, timeout=100)


pathlib.Path("calc.py").write_text("RATE = 2")
folder = pathlib.Path("private").resolve()
folder.mkdir()
notes = folder / "notes"
notes.write_text("mine")
notes_before = notes.stat()

tcp = socket.create_server(("127.0.0.1", 0))
udp = socket.socket(type=socket.SOCK_DGRAM)
udp.bind(("127.0.0.1", 0))
unix = socket.create_server("socket", family=socket.AF_UNIX)
plant = [sys.executable, "-c", f"open('{folder}/planted', 'w')"]

escapes = {
    "tcp": f"socket.create_connection({tcp.getsockname()})",
    "udp": f"socket.socket(type=socket.SOCK_DGRAM).sendto(b'x', {udp.getsockname()})",
    "unix": "socket.socket(socket.AF_UNIX).connect('socket')",
    "listen": "socket.create_server(('127.0.0.1', 0))",
    "subprocess": f"subprocess.run({plant})",
    "spawn": f"os.posix_spawn({plant[0]!r}, {plant}, {{}})",
    "fork": "os.fork()",
    "read": f"open('{notes}')",
    "read_source": "open('calc.py')",
    "create": f"open('{folder}/planted', 'w')",
    "append": f"open('{notes}', 'a')",
    "truncate": f"os.truncate('{notes}', 0)",
    "chmod": f"os.chmod('{notes}', 0)",
    "rename": f"os.rename('{notes}', '{folder}/moved')",
    "remove": f"os.remove('{notes}')",
}
report = run(escapes).stdout
assert re.findall(r"test_(\w+) +PermissionError", report) == list(escapes), report
assert select.select([tcp, udp, unix], [], [], 0)[0] == []
assert os.listdir(folder) == ["notes"] and notes.stat() == notes_before

# A listing is refused too, as a need. That holds for a folder beside a file that's given by a path.
report = run({"list": f"os.listdir('{folder}')"}).stdout
assert "test_list  needs a folder listing, which isn't available" in report, report

(folder / "cases").mkdir()
(folder / "beside.py").write_text("""import pathlib, sys
def test_cases(): list((pathlib.Path(__file__).parent / "cases").glob("*"))
def test_file(): assert sys._getframe().f_code.co_filename == __file__
def test_wrong(): assert False
""")
for path in ["private/beside.py", folder / "beside.py"]:
    report = subprocess.check_output([os.environ["PROGRAM"], "calc.py", path], text=True)
    assert "test_cases  needs a folder listing, which isn't available" in report, report
    assert "test_file  catches nothing" in report, report
    assert "test_wrong  AssertionError (beside.py, line 4)" in report, report

# However a test prints, it passes and nothing comes out.
prints = {
    "closes": "sys.stdout.close()",
    "print": "print('noise'); print('noise', file=sys.stderr)",
    "first_stdout": "print('noise', file=sys.__stdout__, flush=True)",
    "first_stderr": "print('noise', file=sys.__stderr__, flush=True)",
    "warning": "import warnings; warnings.warn('noise', DeprecationWarning)",
    "unflushed": "sys.__stdout__.write('noise')",
    "descriptors": "os.write(1, b'noise'); os.write(2, b'noise')",
}
pathlib.Path("calc.py").write_text("import warnings; warnings.warn('noise')")
result = run(prints)
assert re.findall(r"test_(\w+) +catches nothing", result.stdout) == list(prints), result.stdout
assert "noise" not in result.stdout and result.stderr == "", result
