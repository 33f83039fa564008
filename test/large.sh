#!/bin/sh
# Runs the built program, $PROGRAM, on rules and chances far larger than any real match has.
set -eu

# Equal players each have exactly half, so any chance that's dropped or rounded would show.
expect_half() {
  "$PROGRAM" "$@" --fractions > out
  [ "$(tail -n 1 out)" = 'Wins the match: 1/2' ] || { echo "$*: the match isn't even"; exit 1; }
}

expect_half 0.65 0.65 --best-of 101
expect_half 0.65 0.65 --game-points 300
expect_half 0.65 0.65 --set 100/tb100
expect_half 0.65 0.65 --set 6/tb7@1000
expect_half 0.65 0.65 --set tb300

nearly_sure=0.$(printf '%0300d' 0 | tr 0 9)
expect_half "$nearly_sure" "$nearly_sure" --best-of 5 --final-set 6/adv

"$PROGRAM" 2/3 1/2 --places 10000 > out
[ "$(grep '^Wins a point that A serves' out | tr -cd 6 | wc -c)" -eq 10001 ]
