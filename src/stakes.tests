import ./helpers { board_of, point_odds_of, rules_of, stuck_at }

fn stakes_of(point_odds: ByServer, rules: Rules, board: Board) -> Stakes {
  Stakes.at(point_odds, rules, board, :a)
}

fn percentage(found: Prospect) -> Text {
  :ends(odds) = found else panic("the test's match ends")
  odds.chance(:a).percent(4)
}

test "the stakes at a break point" {
  rules = rules_of(3, "6/tb7", "6/tb7")
  found = stakes_of(point_odds_of("0.65", "0.6"), rules, board_of(rules, [(6, 4), (2, 3)], (2, 3)))
  expect percentage(found.a) == "77.9754%" and percentage(found.b) == "73.7741%"
}

test "a point that ends the match gives all of it to its winner, however unlikely that is" {
  rules = rules_of(1, "6/tb7", "6/tb7", lead: 1)
  found = stakes_of(point_odds_of("1", "0.6"), rules, board_of(rules, [(3, 5)], (3, 3)))
  expect percentage(found.b) == "0.0000%"
}

test "an endless tie that the match can't reach only shows in that point's prospect" {
  rules = rules_of(3, "6/tb7", "6/tb7", lead: 1)
  found = stakes_of(point_odds_of("1", "1"), rules, board_of(rules, [(6, 3), (5, 4)], (3, 3)))
  expect percentage(found.a) == "100.0000%" and found.b == :endless(stuck_at(2, 6, 6))
}
