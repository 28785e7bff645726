#!/bin/sh
# Runs the built program on bugs that hang, crash, eat memory and write files. Each has to count as
# caught by just the test that met it, and the command has to finish.
set -eu

cat > calc.py <<'END'
HANGS = False
CRASHES = False
GROWS = False
WRITES = False
LOOPS = False
END

cat > checks.py <<END
import calc, os
def test_first(): print("noise")
def test_hangs(): calc.HANGS and any(iter(int, 1))
def test_crashes(): calc.CRASHES and os._exit(0)
def test_grows():
    text = "x"
    while calc.GROWS: text += text
def test_writes(): calc.WRITES and open("$PWD/calc.py", "w")
def test_loops():
    while calc.LOOPS:
        try: test_loops()
        except: pass
def test_last(): pass
END

cat > expected <<'END'
The full suite catches 5 of 5 bugs, with 7 tests and 7 steps.
The smaller suite catches the same, with 5 tests and 5 steps.

Keep (5):
  test_hangs    catches 1 bug  dropping it loses #1
  test_crashes  catches 1 bug  dropping it loses #2
  test_grows    catches 1 bug  dropping it loses #3
  test_writes   catches 1 bug  dropping it loses #4
  test_loops    catches 1 bug  dropping it loses #5

Redundant (2):
  test_first  catches nothing
  test_last   catches nothing
END

cp calc.py original
"$PROGRAM" calc.py checks.py --timeout 4s --memory 200 > out 2> err
diff expected out
cmp original calc.py

# A file that hangs as it's imported is refused.
echo 'any(iter(int, 1))' > stuck.py
code=0
"$PROGRAM" calc.py stuck.py --timeout 1s 2> err || code=$?
test "$code" = 1
grep -q "can't import stuck.py: it ran out of time" err
