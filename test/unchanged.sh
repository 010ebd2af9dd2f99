#!/bin/sh
# A number keeps its machine. Sheets, papers, their keys and their marking stay the same, byte for byte.
set -eu

# The checksum of a level's first 200 questions and their keys.
checksum() {
  for seed in $(seq 0 199); do
    "$PROGRAM" --level "$1" --seed "$seed" --key key.svg
    cat key.svg
  done | cksum
}

[ "$(checksum easy)" = '3468705885 8087778' ]
[ "$(checksum medium)" = '2111368105 11634511' ]
[ "$(checksum hard)" = '3819389313 17586882' ]

# The checksum of a paper, its key and the marks for giving one answer on every page.
paper_checksum() {
  options="--paper 50 --seed 100 --level $1"
  seq -f '%g falls 27/2' 50 > answers.txt
  "$PROGRAM" $options --out paper.html --key key.html
  "$PROGRAM" $options --mark answers.txt > marks.txt
  cat paper.html key.html marks.txt | cksum
}

[ "$(paper_checksum mixed)" = '3799577858 3133774' ]
[ "$(paper_checksum hard)" = '3422337816 4358936' ]
