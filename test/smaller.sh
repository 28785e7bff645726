#!/bin/sh
# Runs the built program on kept tests that fail, hang or crash once test_tidy is gone. A slow test
# comes between them and the cause, which mustn't get them a clean process.
set -eu

echo 'A, B, C, D, E = 1, 1, 1, 1, 1' > calc.py
cat > checks.py <<'END'
import calc, math, os, time
def is_busy(): return getattr(math, "busy", False)
def test_slow(): math.busy = True; assert calc.A == 1; time.sleep(0.6)
def test_tidy(): math.busy = False
def test_hangs(): assert calc.B == 1; is_busy() and any(iter(int, 1))
def test_sound(): assert calc.C == 1
def test_crashes(): assert calc.D == 1; is_busy() and os._exit(0)
def test_fails(): assert calc.E == 1 and not is_busy()
END

cat > expected <<'END'
Kept, but failing when only the smaller suite runs (3):
  test_hangs    ran out of time (see --timeout)
  test_crashes  crashed Python
  test_fails    AssertionError (checks.py, line 8)

END

"$PROGRAM" calc.py checks.py --timeout 2s > out 2> err
sed -n '/^Kept/,/^$/p' out | diff expected -
grep -q '^Keep (5)' out
