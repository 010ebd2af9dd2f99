#!/bin/sh
# A number keeps its machine, and single sheets stay byte for byte as they were before papers came.
set -eu

# The checksum of a level's first 200 questions and their keys.
checksum() {
  for seed in $(seq 0 199); do
    "$PROGRAM" --level "$1" --seed "$seed" --key key.svg
    cat key.svg
  done | cksum
}

[ "$(checksum easy)" = '2141938611 8088578' ]
[ "$(checksum medium)" = '1128152543 11635311' ]
[ "$(checksum hard)" = '2931055103 17587682' ]
