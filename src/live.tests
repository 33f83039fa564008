import ./helpers { SetKind, a_wins, board_of, point_odds_of, rules_of, stuck_at }

fn percentages(found: LiveForecast) -> Text {
  figures = [found.point, found.game, found.set, found.whole_match]
  figures.map(odds => odds.chance(:a).percent(4)).join(" ")
}

test "the chances in a game, and in a tiebreak" {
  rules = rules_of(3, "6/tb7", "6/tb7")
  in_game = board_of(rules, [(6, 4), (2, 3)], (2, 3))
  expect percentages(forecast(point_odds_of("0.65", "0.6"), rules, in_game, :a))
    == "40.0000% 12.3077% 27.0581% 75.4547%"

  in_tiebreak = board_of(rules, [(6, 7), (6, 6)], (3, 2))
  expect percentages(forecast(point_odds_of("0.68", "0.64"), rules, in_tiebreak, :a))
    == "68.0000% 73.7104% 73.7104% 46.2698%"
}

test "unbeatable servers get figures if the score keeps them from an endless tie" {
  rules = rules_of(3, "6/tb7", "6/tb7")
  held = point_odds_of("1", "1")
  expect percentages(forecast(held, rules, board_of(rules, [(6, 4), (5, 2)]), :a))
    == "0.0000% 0.0000% 100.0000% 100.0000%"
  expect forecast(held, rules, board_of(rules, [(5, 3)]), :a) fails Stuck(stuck)
    and stuck == stuck_at(2, 6, 6)
}

type Tenths = Int where 0 <= it <= 10

test "at 0-0, the match has the usual forecast's chance, or its refusal" (
  a: Tenths,
  b: Tenths,
  set: SetKind,
  final_set: SetKind,
  first: Player,
) {
  rules = rules_of(each(1, 3, 5), set.text, final_set.text)
  board = board_of(rules, [(0, 0)])
  for point_odds in [
    point_odds_of("{a}/10", "{b}/10"),
    point_odds_of("1", "1"),
    point_odds_of("0", "0"),
  ] {
    usual = a_wins(matches.forecast(point_odds, rules, first).whole_match) catch stuck { "{stuck}" }
    live = a_wins(forecast(point_odds, rules, board, first).whole_match) catch stuck { "{stuck}" }
    expect live == usual
  }
}
