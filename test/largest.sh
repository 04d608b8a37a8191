#!/bin/sh
# The largest puzzle is the same printed as saved, and one more town is refused.
set -eu

"$PROGRAM" --towns 10 --seed 1 > printed.svg
"$PROGRAM" --towns 10 --seed 1 --out saved.svg
cmp printed.svg saved.svg
grep -q '10 towns' saved.svg

code=0
"$PROGRAM" --towns 11 2> err || code=$?
test "$code" = 2
