import ./chance { Chance }
import ./odds { Odds, Player }

pub fn chance_of(text: Str) -> Chance {
  chance.parse(text) else panic("the test's chance is valid")
}

// Returns the odds of a contest that this player wins with this chance.
pub fn odds_of(player: Player, text: Str) -> Odds { Odds.of(player, chance_of(text)) }

// Returns A's chance, as a fraction in its lowest terms.
pub fn a_wins(odds: Odds) -> Text { odds.chance(:a).fraction() }
