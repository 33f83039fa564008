#!/bin/sh
# Times the built program, $PROGRAM, on 0.65 and 0.6 when they're written with needless digits.
set -eu

# The slack is for a busy machine, and for a clock that counts whole seconds.
expect_as_quick() {
  a=$1 b=$2
  shift 2
  start=$(date +%s)
  "$PROGRAM" 13/20 3/5 "$@" > expected
  limit=$((3 * ($(date +%s) - start) + 3))
  timeout "$limit" "$PROGRAM" "$a" "$b" "$@" > out \
    || { echo "$*: padded chances got no answer in $limit seconds"; exit 1; }
  cmp expected out
}

expect_as_quick 0.650000000000000 0.600000000000000 --best-of 151
expect_as_quick 650000000000000/1000000000000000 60.0000000000000% --best-of 151 --points 30-40 --stakes

# This is nearly the longest argument that Linux allows.
zeros=$(printf '%0130000d' 0)
expect_as_quick "0.65$zeros" "60.$zeros%" --game-points 500 --fractions
