#!/bin/sh
# Runs the built program on tests that fail or skip, and whose tear-down then hangs or crashes. What
# went wrong first has to decide: on the original, with a bug, and in the smaller suite.
set -eu

echo 'RUNS, A, B = True, 1, 1' > calc.py
cat > expected <<'END'
The full suite catches 2 of 3 bugs, with 6 tests and 8 steps.
The smaller suite catches the same, with 2 tests and 4 steps.

Keep (2):
  test_messy  catches 1 bug  dropping it loses #2
  test_needy  catches 1 bug  dropping it loses #3

Kept, but failing when only the smaller suite runs (1):
  test_needy  AssertionError: busy (checks.py, line 8)

Redundant (2):
  test_tidy      catches nothing
  test_optional  catches nothing

No credit, for failing on the original (2):
  test_wrong  AssertionError: wrong (checks.py, line 12)
  test_stuck  STOPPED

Bugs that nothing caught (1):
  #1  calc.py:1:14  `True` -> `False` in `RUNS, A, B = True, 1, 1`
END

# The arguments are the code that stops Python, and what the report calls that.
check() {
  cat > checks.py <<END
import calc, math, os, unittest
stuck = []
def teardown_function(): stuck and $1
def test_messy(): math.busy = True; assert calc.A == 1
def test_tidy(): math.busy = False
def test_needy():
    assert calc.B == 1
    if getattr(math, "busy", False): stuck.append(1); assert False, "busy"
def test_optional():
    if not calc.RUNS: stuck.append(1); raise unittest.SkipTest
def test_wrong():
    stuck.append(1); assert False, "wrong"
def test_stuck(): stuck.append(1)
END
  "$PROGRAM" calc.py checks.py --timeout 2s > out 2> err
  sed "s/STOPPED/$2/" expected | diff - out
}

check 'os._exit(0)' 'crashed Python'
check 'any(iter(int, 1))' 'ran out of time (see --timeout)'
