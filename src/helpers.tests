import big { Nat }
import ./board { Board }
import ./chance { Chance }
import ./deadlock { Stuck }
import ./odds { Odds, Player }
import ./rules { BestOf, GameRules, Lead, Rules, SetRules }
import ./score { Score }
import ./serving { ByServer }

pub fn chance_of(text: Str) -> Chance {
  chance.parse(text) else panic("the test's chance is valid")
}

// Returns the odds of a contest that this player wins with this chance.
pub fn odds_of(player: Player, text: Str) -> Odds { Odds.of(player, chance_of(text)) }

// Returns A's chance, as a fraction in its lowest terms.
pub fn a_wins(odds: Odds) -> Text { odds.chance(:a).fraction() }

// Returns the odds of a point, given each player's chance of winning one on serve.
pub fn point_odds_of(a: Str, b: Str) -> ByServer {
  ByServer { a: odds_of(:a, a), b: odds_of(:b, b) }
}

pub fn set_of(text: Str) -> SetRules { rules.parse_set(text) else panic("the test's set is valid") }

// One set of each kind, for a test to draw from.
pub table SetKind | text: Str {
  tiebreak        | "6/tb7"
  advantage       | "4/adv"
  deciding_game   | "3/game"
  only_tiebreak   | "tb10"
}

pub fn rules_of(best_of: BestOf, set: Str, final_set: Str, lead: Lead = 2) -> Rules {
  Rules {
    game: GameRules { target: 4, lead },
    set: set_of(set),
    final_set: set_of(final_set),
    best_of,
  }
}

pub fn board_of(rules: Rules, sets: [(Size, Size)], points: (Size, Size) = (0, 0)) -> Board {
  board = Board.of_sets(rules, sets.map(((a, b)) => Score.of(a, b)))
  board.with_points(rules, Score.of(points.0, points.1)) else panic("the test's points are valid")
}

pub fn stuck_at(set_number: Size, games: u64, tiebreak_points: u64? = none) -> Stuck {
  Stuck {
    set_number,
    games_each: Nat.from_u64(games),
    tiebreak_points_each: tiebreak_points.map(Nat.from_u64),
  }
}

// Returns every text that's made of at most `most` of these pieces.
pub fn every_text(pieces: [Str], most: Int) -> List<Text> {
  if most == 0 { return [""] }
  var texts: List<Text> = [""]
  for start in every_text(pieces, most - 1) {
    for piece in pieces { texts.push(start + piece) }
  }

  texts
}
