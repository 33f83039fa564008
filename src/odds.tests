import ./helpers { a_wins, odds_of }

test "one player's chance leaves the rest to the other" {
  expect a_wins(odds_of(:a, "0.6")) == "3/5"
  expect a_wins(odds_of(:b, "0.6")) == "2/5"
  expect odds_of(:b, "0.6").chance(:b).fraction() == "3/5"
}

fn a_wins_by_two(first: Str, second: Str) -> Text? {
  a_wins(try win_by_two(odds_of(:a, first), odds_of(:a, second)))
}

test "a tie is solved in closed form" {
  expect a_wins_by_two("0.6", "0.6") == "9/13"
  expect a_wins_by_two("0.7", "0.4") == "14/23"
  expect a_wins_by_two("1", "0.000000000000000000001") == "1"
  expect a_wins_by_two("0", "0") == "0"
}

test "a tie whose pairs are always split has no winner" {
  expect a_wins_by_two("1", "0") is none
  expect a_wins_by_two("0", "1") is none
}
