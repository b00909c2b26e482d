#!/bin/sh
# Runs the built program, $PROGRAM, with the Python module that's built beside it.
set -eu

"$PROGRAM" > out
grep -qx 'Old selection, by age band: 23 stand-ins for 2,000 policies' out
