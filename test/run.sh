#!/bin/sh
# Runs the built program, $PROGRAM, with the Python module that's built beside it.
set -eu

"$PROGRAM" > out
grep -qx 'Old selection, by age band: 23 stand-ins for 2,000 policies' out
grep -q '^Kept the new selection' out

# A second run prints the same, and another seed doesn't.
"$PROGRAM" | cmp - out
if "$PROGRAM" --seed 2 | cmp -s - out; then exit 1; fi

code=0
"$PROGRAM" missing.csv 2> err || code=$?
test "$code" = 2
grep -q 'no such file' err

code=0
"$PROGRAM" --policies 10 > /dev/full 2> err || code=$?
test "$code" = 3

"$PROGRAM" --help > out
grep -qx 'usage: standins \[options\] \[FILE\]' out

code=0
"$PROGRAM" --help > /dev/full 2> err || code=$?
test "$code" = 3

# Being over a tolerance gives 4, unless the report was lost.
code=0
"$PROGRAM" --within 1 --stand-ins 3 > out || code=$?
test "$code" = 4
grep -qx 'Over tolerance on the fitting forecasts: term, endowment, annuity.' out

code=0
"$PROGRAM" --within 1 --stand-ins 3 > /dev/full 2> err || code=$?
test "$code" = 3

code=0
"$PROGRAM" --csv --within 1 --stand-ins 40 > /dev/full 2> err || code=$?
test "$code" = 3
if grep -q 'is out by' err; then exit 1; fi

# The owner allows a minute for this, which needs nearly a stand-in for each policy.
timeout 60 "$PROGRAM" --policies 10000 --within 0 > out
grep -qx 'Within tolerance on the fitting forecasts.' out

# The weights add up when there are that many rows too.
timeout 60 "$PROGRAM" --policies 10000 --within 0 --csv > out
test "$(awk -F, 'NR > 1 { total += $7 } END { print total }' out)" = 10000
