#!/bin/sh
# Runs the built program, $PROGRAM, on rules and chances far larger than any real match has.
set -eu

# Equal players each have exactly half, so any chance that's dropped or rounded would show.
expect_half() {
  "$PROGRAM" "$@" --fractions > out
  [ "$(tail -n 1 out)" = 'Wins the match: 1/2' ] || { echo "$*: the match isn't even"; exit 1; }
}

expect_half 0.65 0.65 --best-of 101
expect_half 0.65 0.65 --game-points 300
expect_half 0.65 0.65 --set 100/tb100
expect_half 0.65 0.65 --set 6/tb7@1000
expect_half 0.65 0.65 --set tb300

nearly_sure=0.$(printf '%0300d' 0 | tr 0 9)
expect_half "$nearly_sure" "$nearly_sure" --best-of 5 --final-set 6/adv

"$PROGRAM" 2/3 1/2 --places 10000 > out
[ "$(grep '^Wins a point that A serves' out | tr -cd 6 | wc -c)" -eq 10001 ]

# A tie of any depth has the first deuce's chances, and takes no longer.
deep=1$(printf '%01000d' 0)
expect_half 0.65 0.65 --final-set 6/adv --score "6-0,0-6,$deep-$deep"
expect_half 0.65 0.65 --score 6-0,0-6,6-6 --points "$deep-$deep"
"$PROGRAM" 1 1 --set 6/adv --score "${deep}1-${deep}0" 2>&1 | grep -q "at ${deep}1-${deep}1 in games"

# Play that's already over isn't worked out.
expect_half 0.65 0.65 --best-of 1 --set 6/tb7@1000000000 --score 999999999-999999999
expect_half 0.65 0.65 --best-of 10001 --score "$(printf '6-0,0-6,%.0s' $(seq 4990))0-0"

# If every point is a toss-up and the score is level, the stakes are the same for both players.
expect_even_stakes() {
  "$PROGRAM" "$@" --stakes --places 100 > out
  if_a=$(awk '/^Wins the match if A/ { print $9, $10 }' out)
  if_b=$(awk '/^Wins the match if B/ { print $10, $9 }' out)
  case $if_a in [5-9]?.*) [ "$if_a" = "$if_b" ] && return ;; esac
  echo "the stakes aren't even: $if_a, and $if_b"
  exit 1
}

expect_even_stakes 0.5 0.5 --best-of 101
expect_even_stakes 0.5 0.5 --game-points 300
expect_even_stakes 0.5 0.5 --set 100/tb100
expect_even_stakes 0.5 0.5 --final-set 6/adv --score "6-0,0-6,$deep-$deep"
expect_even_stakes 0.5 0.5 --score 6-0,0-6,6-6 --points "$deep-$deep"
"$PROGRAM" 1 1 --best-of 1 --set 6/adv --score "${deep}2-${deep}1" --points 40-AD --serving a --stakes \
  | grep -q "^If B wins this point.* at ${deep}2-${deep}2 in games"
