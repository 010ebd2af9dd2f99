#!/bin/sh
# The key never takes the question's place. This needs a real shell, for its redirects.
set -eu

status=0
"$PROGRAM" --seed 7 --key q.svg > q.svg || status=$?
[ "$status" = 2 ] && [ ! -s q.svg ]
