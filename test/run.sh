#!/bin/sh
# Runs the built program, $PROGRAM, with its C library. It runs in an empty folder.
set -eu

"$PROGRAM" --takeover 30 > out
grep -q '^\* *0 .* nutrient 10 mL .*(nutrient 30 mL)$' out
grep -q '^\* *30 .* takeover$' out

code=0
"$PROGRAM" --takeover 1440 2> err || code=$?
test "$code" = 2
grep -q 'more --days' err

"$PROGRAM" --help > out
grep -q -e '--hand-back MINUTE' out
