// The long figures here come from a separate calculation in exact fractions.
import ./helpers { a_wins, point_odds_of, set_of }

const usual_game = GameRules { target: 4, lead: 2 }

test "a game depends only on its server's chance" {
  expect a_wins(game(point_odds_of("0.6", "0.7"), usual_game, :a)) == "29889/40625"
  expect a_wins(game(point_odds_of("0.6", "0.7"), usual_game, :b)) == "8991/90625"
  expect a_wins(game(point_odds_of("1", "1"), usual_game, :a)) == "1"
  expect a_wins(game(point_odds_of("0", "0"), usual_game, :a)) == "0"
}

test "with a lead of one, a single point decides deuce" {
  expect a_wins(game(point_odds_of("0.6", "0.7"), GameRules { target: 4, lead: 1 }, :a))
    == "11097/15625"
  expect a_wins(game(point_odds_of("0.6", "0.7"), GameRules { target: 1, lead: 1 }, :b)) == "3/10"
}

test "a tiebreak's odds don't depend on who serves first" {
  expect tiebreak(point_odds_of("2/3", "1/2"), 7, each(Player.all)).map(a_wins) == "52501/69984"
}

fn play_set(a: Str, b: Str, rules: Str, opener: Player) -> Outcome? {
  point_odds = point_odds_of(a, b)
  game_odds = game_by_server(point_odds, usual_game)
  set(point_odds, game_odds, set_of(rules), opener)
}

fn a_wins_set(rules: Str, opener: Player) -> Text? {
  (try play_set("0.65", "0.6", rules, opener)).odds().chance(:a).percent(10)
}

test "each kind of set" {
  opener = each(Player.all)
  expect a_wins_set("6/tb7", opener) == "66.3494802310%"
  expect a_wins_set("6/tb7@12", opener) == "67.3077169260%"
  expect a_wins_set("4/tb5@3", opener) == "62.8150190440%"
  expect a_wins_set("6/adv", opener) == "67.3902128484%"
  expect a_wins_set("tb10", opener) == "59.5399001134%"
}

test "the opener serves a deciding game" {
  expect a_wins_set("6/game", :a) == "73.0081747567%"
  expect a_wins_set("6/game", :b) == "56.5825793111%"
}

test "a tiebreak counts as one game" {
  outcome = play_set("0.65", "0.6", "tb7", :a) else panic("it ends")
  expect outcome.even == Odds.zero()
}

test "a set never ends if the server always wins, or always loses, and it takes a lead of two" {
  sure = each("0", "1")
  expect play_set(sure, sure, each("6/tb7", "6/adv", "tb1"), each(Player.all)) is none
  expect play_set(sure, sure, "6/game", :a) is not none
}

test "a game from a score" {
  // From deuce the server wins at odds of 3 * 3 to 2 * 2.
  point_odds = point_odds_of("0.6", "0.7")
  expect a_wins(game(point_odds, usual_game, :a, Score.of(3, 3))) == "9/13"
  expect a_wins(game(point_odds, usual_game, :a, Score.of(2, 3))) == "27/65"
  expect a_wins(game(point_odds, usual_game, :a, Score.of(4, 3))) == "57/65"
  expect a_wins(game(point_odds, GameRules { target: 4, lead: 1 }, :a, Score.of(2, 3))) == "9/25"
}

test "deep in a tiebreak, only the lead and the server matter" {
  // From deuce A wins 2/3 of the time. A serves the point after 8-7, and B the one after 9-8.
  point_odds = point_odds_of("2/3", "1/2")
  extra = each(0, 2, 1 << 55)
  expect tiebreak(point_odds, 7, :a, Score.of(7 + extra, 7 + extra)).map(a_wins) == "2/3"
  expect tiebreak(point_odds, 7, :a, Score.of(8 + extra, 7 + extra)).map(a_wins) == "8/9"
  expect tiebreak(point_odds, 7, :a, Score.of(7 + extra, 8 + extra)).map(a_wins) == "4/9"
  expect tiebreak(point_odds, 7, :a, Score.of(9 + extra, 8 + extra)).map(a_wins) == "5/6"
}

test "a set from a score" {
  // The games have the odds of a point, and B serves at 5-4. A wins either kind of tie at 2 to 1.
  point_odds = point_odds_of("2/3", "1/2")
  outcome = set(point_odds, point_odds, set_of(each("6/adv", "6/game")), :a, Score.of(5, 4))
  expect outcome.map(found => a_wins(found.odds())) == "5/6"
}
