#!/bin/sh
# Runs the built program on one suite of 100 cases, written as functions, as a TestCase and for
# pytest. The verdicts have to be the same. Then it tries tear-downs of the new kinds that crash.
set -eu

for i in $(seq 1 10); do
  echo "def fee_$i(x): return x + $i if x > $((i * 2)) else 0" >> calc.py
done

echo 'import calc' > functions.py
printf 'import calc, unittest\nclass Fees(unittest.TestCase):\n' > cases.py
printf 'import pytest\n@pytest.mark.parametrize("i, x, fee", [\n' > rows.py
printf 'import calc, pytest\nfees = pytest.fixture(name="fees")(lambda: vars(calc))\n' > conftest.py
n=100
for i in $(seq 1 10); do
  for x in $(seq 1 2 19); do
    fee=$((x > i * 2 ? x + i : 0))
    echo "def test_$n(): assert calc.fee_$i($x) == $fee" >> functions.py
    echo "  def test_$n(self): self.assertEqual(calc.fee_$i($x), $fee)" >> cases.py
    echo "  pytest.param($i, $x, $fee, id='$n')," >> rows.py
    n=$((n + 1))
  done
done
printf '])\ndef test(fees, i, x, fee): assert fees[f"fee_{i}"](x) == fee\n' >> rows.py

# Prints a report without its steps, its padding, and what the style adds to a name or a row.
verdicts() {
  "$PROGRAM" calc.py "$@" > report
  sed -E 's/; keep its code for .*//; s/Fees:://g; s/test\[([0-9]+)\]/test_\1/g; s/ +/ /g' report |
    sed -E 's/[0-9]+ steps//'
}

verdicts functions.py > expected
grep -q 'of 60 bugs, with 100 tests' expected
verdicts cases.py | diff expected -
verdicts conftest.py rows.py | diff expected -
test "$(grep -c '; keep its code for test' report)" = "$(sed -n 's/^Redundant (\(.*\)):/\1/p' report)"

# What went wrong first has to decide, though neither file has the word "teardown".
: > calc.py
cat > cases.py <<'END'
import os, unittest
class Stops(unittest.TestCase):
    def test_clean_up(self): self.addCleanup(os._exit, 0); assert False, "first"
    def test_subtest(self):
        with self.subTest(): assert False, "first"
        os._exit(0)
END
cat > rows.py <<'END'
import os, pytest
@pytest.fixture
def stops(): yield; os._exit(0)
def test_fails(stops): assert False, "first"
def test_needs(stops): pytest.warns
END
"$PROGRAM" calc.py cases.py > report 2> err
test "$(grep -c 'AssertionError: first' report)" = 2
"$PROGRAM" calc.py rows.py > report 2> err
grep -q 'test_fails  AssertionError: first' report
grep -q 'test_needs  needs pytest.warns' report
