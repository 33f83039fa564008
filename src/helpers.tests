import ./chance { Chance }
import ./odds { Odds, Player }
import ./rules { SetRules }
import ./serving { ByServer }

pub fn chance_of(text: Str) -> Chance {
  chance.parse(text) else panic("the test's chance is valid")
}

// Returns the odds of a contest that this player wins with this chance.
pub fn odds_of(player: Player, text: Str) -> Odds { Odds.of(player, chance_of(text)) }

// Returns A's chance, as a fraction in its lowest terms.
pub fn a_wins(odds: Odds) -> Text { odds.chance(:a).fraction() }

// Returns the odds of a point, given each player's chance of winning one on serve.
pub fn points_of(a: Str, b: Str) -> ByServer { ByServer { a: odds_of(:a, a), b: odds_of(:b, b) } }

pub fn set_of(text: Str) -> SetRules { rules.parse_set(text) else panic("the test's set is valid") }

// Returns every text that's made of at most `most` of these pieces.
pub fn every_text(pieces: [Str], most: Int) -> List<Text> {
  if most == 0 { return [""] }
  var texts: List<Text> = [""]
  for start in every_text(pieces, most - 1) {
    for piece in pieces { texts.push(start + piece) }
  }

  texts
}
