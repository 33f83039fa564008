// The long figures here come from a separate calculation in exact fractions.
import ./helpers { SetKind, a_wins, point_odds_of, rules_of, stuck_at }

fn a_wins_match(rules: Rules, first_server: Player) -> Text {
  forecast(point_odds_of("0.65", "0.6"), rules, first_server).whole_match.chance(:a).percent(10)
}

test "the usual formats, where it doesn't matter who serves first" {
  first = each(Player.all)
  expect a_wins_match(rules_of(1, "6/adv", "6/tb7"), first) == "66.3494802310%"
  expect a_wins_match(rules_of(3, "6/tb7", "6/tb7"), first) == "73.6501591364%"
  expect a_wins_match(rules_of(3, "6/tb7", "tb10"), first) == "70.6094167265%"
  expect a_wins_match(rules_of(5, "6/tb7", "6/tb7"), first) == "78.5402148196%"
  expect a_wins_match(rules_of(5, "6/tb7", "6/adv"), first) == "78.8514932442%"
}

test "with deciding games, the serve order between sets changes the answer" {
  expect a_wins_match(rules_of(3, "6/game", "6/game"), :a) == "75.4088073965%"
  expect a_wins_match(rules_of(3, "6/game", "6/game"), :b) == "68.4841946560%"
  expect a_wins_match(rules_of(5, "6/tb7", "6/game"), :a) == "78.0842079386%"
  expect a_wins_match(rules_of(5, "6/tb7", "6/game"), :b) == "78.0842076492%"
}

test "unbeatable servers get stuck in the first set that takes a lead of two" {
  sure = each("0", "1")
  point_odds = point_odds_of(sure, sure)
  expect forecast(point_odds, rules_of(3, "6/tb7", "6/game"), :a) fails stuck
    and stuck == stuck_at(1, 6, 6)
  expect forecast(point_odds, rules_of(5, "6/game", "6/adv"), :a) fails stuck
    and stuck == stuck_at(5, 5)
}

test "unbeatable servers finish if no set that's played takes a lead of two" {
  expect a_wins(forecast(point_odds_of("1", "1"), rules_of(3, "6/game", "6/game"), :a).whole_match)
    == "1"
  expect a_wins(forecast(point_odds_of("1", "1"), rules_of(1, "6/tb7", "6/game"), :b).whole_match)
    == "0"
}

test "one unbeatable server is sure to win, however good the other is" {
  point_odds = point_odds_of("1", each("0", "0.5", "0.999999999999999999999999"))
  rules = rules_of(3, "6/tb7", "6/adv")
  expect a_wins(forecast(point_odds, rules, each(Player.all)).whole_match) == "1"
}

// Neither 0 nor 100, so that every match ends.
type Percent = Int where 1 <= it <= 99

fn match_odds(a: Int, b: Int, rules: Rules, first_server: Player) -> Odds {
  forecast(point_odds_of("{a}%", "{b}%"), rules, first_server).whole_match
}

test "it makes no difference which player is called A" (
  a: Percent,
  b: Percent,
  set: SetKind,
  final_set: SetKind,
) {
  rules = rules_of(3, set.text, final_set.text)
  expect a_wins(match_odds(a, b, rules, :a)) == match_odds(b, a, rules, :b).chance(:b).fraction()
}

fn favors_a_more(one: Odds, other: Odds) -> Bool {
  one.a.mul(other.b).compare(other.a.mul(one.b)) > 0
}

// A better serve also changes how long the sets last, and so who opens the final one. If a deciding
// game settles that set, this can cost more than the serve gains. These are all the cases that the
// test below can draw where one more percent does, by a separate calculation in exact fractions.
fn better_serve_backfires(a: Int, b: Int, set: SetKind, final_set: SetKind, first: Player) -> Bool {
  set == :tiebreak
    and final_set == :deciding_game
    and first == :b
    and (a, b) is (16..=20, 1) | (79..=83, 99)
}

test "a better serve always helps in a set, and in the match unless the serve order undoes it" (
  a: Percent,
  b: Percent,
  set: SetKind,
  final_set: SetKind,
  first: Player,
) {
  rules = rules_of(3, set.text, final_set.text)
  worse = forecast(point_odds_of("{a}%", "{b}%"), rules, first)
  better = forecast(point_odds_of("{a + 1}%", "{b}%"), rules, first)
  expect favors_a_more(
    better.sets.final_set.get(first).odds(),
    worse.sets.final_set.get(first).odds(),
  )
  if better_serve_backfires(a, b, set, final_set, first) {
    expect favors_a_more(worse.whole_match, better.whole_match)
  } else {
    expect favors_a_more(better.whole_match, worse.whole_match)
  }
}

test "a better serve can lower the chance of the match, by changing who opens the final set" {
  rules = rules_of(3, "6/tb7", "3/game")
  expect match_odds(16, 1, rules, :b).chance(:a).percent(10) == "99.6079204202%"
  expect match_odds(17, 1, rules, :b).chance(:a).percent(10) == "99.6069196004%"
}
