#!/bin/sh
# Runs the built program on 240 bugs and 200 tests. Then it deletes the tests that weren't kept, and
# runs it again: the same bugs have to be uncaught, and every remaining test has to be needed. Last,
# it pins 40 of the tests.
set -eu

echo 'import calc' > checks.py
for i in $(seq 1 20); do
  cat >> calc.py <<END
def fee_$i(grams):
    fee = $((400 + i))
    while grams > 1000:
        grams -= 1000
        fee += 150
    return fee * 2 if grams == $((i * 50)) else fee
END
  for j in $(seq 0 9); do
    grams=$((j * 650 + 50))
    fee=$((400 + i + (grams - 1) / 1000 * 150))
    if [ $(((grams - 1) % 1000 + 1)) = $((i * 50)) ]; then fee=$((fee * 2)); fi
    echo "def test_${i}_$j(): assert calc.fee_$i($grams) == $fee" >> checks.py
  done
done

# Prints the rows of one section of a report.
section() { sed -n "/^$1/,/^\$/p" "$2" | grep '^  '; }

"$PROGRAM" calc.py checks.py --table > full
grep -q 'of 240 bugs, with 200 tests' full
if grep -q '^No credit' full; then exit 1; fi

echo 'import calc' > kept.py
section Keep full | while read -r name _; do grep "^def $name(" checks.py >> kept.py; done
test "$(section Keep full | wc -l)" -le 40

"$PROGRAM" calc.py kept.py > smaller
test "$(section Keep full)" = "$(section Keep smaller)"
test "$(section 'Bugs that' full)" = "$(section 'Bugs that' smaller)"
if grep -q '^Redundant' smaller; then exit 1; fi

set --
for i in $(seq 1 20); do set -- "$@" --pin "test_${i}_0" --pin "test_${i}_9"; done
"$PROGRAM" calc.py checks.py --table "$@" > pinned
test "$(sed -n '/^Bugs that/,$p' full)" = "$(sed -n '/^Bugs that/,$p' pinned)"
test "$({ grep '; pinned$' pinned; section Pinned pinned; } | grep -c '^  test_[0-9]*_[09] ')" = 40
if section Redundant pinned | grep -q '^  test_[0-9]*_[09] '; then exit 1; fi
