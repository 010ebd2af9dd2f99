#!/bin/sh
# Tries the built program, $PROGRAM. It runs in an empty folder.
set -eu

# The number on a random sheet makes that sheet again, and its key.
"$PROGRAM" --key random-key.svg > random.svg
seed=$(sed -n 's/^<title>.*Question \([0-9]*\) .*/\1/p' random.svg)
"$PROGRAM" --seed "$seed" --out again.svg --key again-key.svg
cmp random.svg again.svg
cmp random-key.svg again-key.svg

"$PROGRAM" --level hard --seed 18446744073709551615 > largest.svg
grep -q '</svg>' largest.svg

# The options on a random paper make that paper again, and its key.
"$PROGRAM" --paper 50 --level mixed --key random-key.html > random.html
options=$(sed -n 's/.*Page 50 of 50.*<code>\(.*\)<\/code>.*/\1/p' random.html)
"$PROGRAM" $options --out again.html --key again-key.html
cmp random.html again.html
cmp random-key.html again-key.html
