#!/bin/sh
# A number keeps its machine, and single sheets stay byte for byte as they were before papers came.
# Papers, their keys and their marking stay as they were before --decimal came.
set -eu

# The checksum of a level's first 200 questions and their keys.
checksum() {
  for seed in $(seq 0 199); do
    "$PROGRAM" --level "$1" --seed "$seed" --key key.svg
    cat key.svg
  done | cksum
}

[ "$(checksum easy)" = '2141938611 8088578' ]
[ "$(checksum medium)" = '1128152543 11635311' ]
[ "$(checksum hard)" = '2931055103 17587682' ]

# The checksum of a paper, its key and the marks for giving one answer on every page.
paper_checksum() {
  options="--paper 50 --seed 100 --level $1"
  seq -f '%g falls 27/2' 50 > answers.txt
  "$PROGRAM" $options --out paper.html --key key.html
  "$PROGRAM" $options --mark answers.txt > marks.txt
  cat paper.html key.html marks.txt | cksum
}

[ "$(paper_checksum mixed)" = '3729318618 3133974' ]
[ "$(paper_checksum hard)" = '158516061 4359136' ]
