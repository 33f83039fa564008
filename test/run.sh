#!/bin/sh
# Runs the built program, $PROGRAM, for each of its exit codes.
set -eu

expect_exit() {
  expected=$1
  shift
  code=0
  "$PROGRAM" "$@" > out 2> err || code=$?
  [ "$code" = "$expected" ] || { echo "$*: exited with $code, not $expected: $(cat err)"; exit 1; }
}

expect_exit 0 0.65 0.6
grep -q '^Wins the match  *73.6502%  26.3498%$' out

expect_exit 0 --help
grep -q '^usage' out
for option in --score --points --serving --stakes; do grep -q "^  $option " out; done

expect_exit 1 1 1
[ ! -s out ]
grep -q 'never end' err

expect_exit 2 65 60
[ ! -s out ]

# The caller says where standard output goes, so this complains on standard error.
expect_lost_output() {
  code=0
  "$PROGRAM" "$@" 2> err || code=$?
  [ "$code" = 3 ] || { echo "$*: exited with $code, not 3: $(cat err)" >&2; exit 1; }
  grep -q '^matchodds: output was lost' err
}

if [ -w /dev/full ]; then
  expect_lost_output 0.65 0.6 > /dev/full
  expect_lost_output 0.65 0.6 --score 6-4 > /dev/full
  expect_lost_output --help > /dev/full
fi
