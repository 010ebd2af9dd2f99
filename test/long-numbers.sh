#!/bin/sh
# The largest seed makes a whole sheet, and a speed of a million digits is marked exactly.
set -eu

"$PROGRAM" --level hard --seed 18446744073709551615 > largest.svg
grep -q '</svg>' largest.svg

# The last of a million digits counts.
printf '1 rises 120.%01000000d\n2 falls 13.5%01000000d\n' 0 1 > long.txt
"$PROGRAM" --paper 2 --seed 100 --level hard --mark long.txt > marks.txt
printf '1: 2 of 2\n2: 1 of 2, answer: falls 27/2 rpm\nScore: 3 of 4\n' | cmp - marks.txt
