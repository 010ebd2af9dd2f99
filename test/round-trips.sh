#!/bin/sh
# What the program prints can be given back to it. A sheet's number or a paper's options make it
# again, and a key's answers earn full marks.
set -eu

# The number on a random sheet makes that sheet again, and its key.
"$PROGRAM" --key random-key.svg > random.svg
seed=$(sed -n 's/^<title>.*Question \([0-9]*\) .*/\1/p' random.svg)
"$PROGRAM" --seed "$seed" --out again.svg --key again-key.svg
cmp random.svg again.svg
cmp random-key.svg again-key.svg

# The options on a random paper make that paper again, and its key.
"$PROGRAM" --paper 50 --level mixed --key random-key.html > random.html
options=$(sed -n 's/.*Page 50 of 50.*<code>\(.*\)<\/code>.*/\1/p' random.html)
"$PROGRAM" $options --out again.html --key again-key.html
cmp random.html again.html
cmp random-key.html again-key.html

# Takes a key's file, and then its paper's options.
expect_full_marks() {
  sed -n 's/^<tr><td>\([0-9]*\)<.*<td>\(.*\)<\/td><\/tr>/\1 \2/p' "$1" > answers.txt
  shift
  "$PROGRAM" "$@" --mark answers.txt > marks.txt
  grep -qx 'Score: 100 of 100' marks.txt
}

# The key's list earns full marks.
expect_full_marks random-key.html $options

# So does a list in decimals, on the largest paper, whose answers have halves, thirds and quarters.
options='--paper 50 --seed 100 --level hard'
"$PROGRAM" $options --decimal --out hard.html --key hard-key.html
"$PROGRAM" $options | cmp - hard.html
expect_full_marks hard-key.html $options --decimal
