#!/bin/sh
# The key never takes the question's place. This needs a real shell, for its redirects.
set -eu

"$PROGRAM" --seed 7 --out question.svg --key key.svg

# Every name in the folder, with its kind and its contents.
snapshot() {
  ls -AF
  for name in *; do
    if [ -f "$name" ]; then cksum "$name"; fi
  done
}

# Runs a command line in a new folder, which has the file `old` and lacks `new`.
run() {
  command=$1
  cd "$(mktemp -d "$top/case.XXXXXX")"
  echo earlier > old
  ln old twin
  ln -s old to-old
  ln -s new to-new
  ln -s "$PWD/to-new" to-link
  ln -s . here
  before=$(snapshot)
  status=0
  eval "\"\$PROGRAM\" --seed 7 $command" 2> "$top/error" || status=$?
}

wrong() {
  echo "$command: $1"
  failures=$((failures + 1))
}

expect_refused() {
  run "$1"
  [ "$status" = 2 ] && grep -q 'same file' "$top/error" || wrong "wasn't refused"
  [ "$(snapshot)" = "$before" ] || wrong "changed the folder"
}

# The second and third arguments are the files that should get the question and the key.
expect_saved() {
  run "$1"
  [ "$status" = 0 ] || wrong "exited with $status"
  cmp -s "$2" "$top/question.svg" || wrong "lost the question"
  cmp -s "$3" "$top/key.svg" || wrong "lost the key"
}

# The arguments are names for one file. Each can take either sheet, and no two can take both.
try_names() {
  for first in "$@"; do
    expect_saved "--out $first --key other" "$first" other
    expect_saved "--out other --key $first" other "$first"
    expect_saved "--key $first > other" other "$first"
    for second in "$@"; do expect_refused "--out $first --key $second"; done
  done
}

top=$PWD
failures=0

try_names old ./old twin to-old here/old
try_names new ./new to-new to-link here/new

# Standard output is one more name for the file that it's redirected to.
for out in '' '--out /dev/stdout' '--out old'; do
  for key in old ./old twin to-old /dev/stdout /dev/fd/1; do
    expect_refused "$out --key $key >> old"
  done
done
expect_saved '--out other --key /dev/stdout > new' other new

[ "$failures" = 0 ]
