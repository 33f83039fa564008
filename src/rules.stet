// The scoring rules, and the short form in which a set's rules are written.
import ./race { Count, Race }

pub type Lead = Int where 1 <= it <= 2
pub data GameRules { target: Count, lead: Lead }

// What decides a set that reaches its tie.
pub type Decider = tiebreak(target: Count) | advantage | deciding_game

// Only a tiebreak can be put off. Any other set's tie comes one game short of its target.
pub data SetRules { race: Race, decider: Decider }
  where decider is :tiebreak(_) or race.tie_at == race.target - 1

// A set that's just a tiebreak is kept as a race to one game. Its tie is at 0-0, so the tiebreak
// comes at once, and counts as that game.
fn SetRules.just_a_tiebreak(target: Count) -> SetRules {
  SetRules { race: Race.to(1), decider: :tiebreak(target) }
}

pub fn SetRules.is_just_a_tiebreak(self) -> Bool { @decider is :tiebreak(_) and @race.tie_at == 0 }

pub type BestOf = Count where it % 2 == 1, "must be odd"

// The final set is the last one that could be played.
pub data Rules { game: GameRules, set: SetRules, final_set: SetRules, best_of: BestOf }

// Returns the rules of the set that's played after this many others.
pub fn Rules.of_set(self, earlier: Size) -> SetRules {
  if earlier == @best_of - 1 { @final_set } else { @set }
}

// In a one-set match, this is the final set.
pub fn Rules.first_set(self) -> SetRules { @of_set(0) }

// Whether the final set is played by other rules than the sets before it.
pub fn Rules.final_set_differs(self) -> Bool { @final_set != @first_set() }

pub SetRules is Shown {
  fn text(self) -> Text {
    match @decider {
      :tiebreak(target) if @is_just_a_tiebreak() => "tb{target}"
      :tiebreak(target) => "{@race.target}/tb{target}@{@race.tie_at}"
      :advantage => "{@race.target}/adv"
      :deciding_game => "{@race.target}/game"
    }
  }
}

pub SetRules is FromText {
  misfit = "must be like 6/tb7, 6/tb7@12, 6/adv, 6/game or tb10, and a set to 6 can't have its tiebreak before 5-5"

  fn read(text: Str) -> SetRules? { parse_set(text) }
}

// Reads GAMES/tbPOINTS, GAMES/tbPOINTS@TIE, GAMES/adv, GAMES/game or tbPOINTS.
pub fn parse_set(text: Str) -> SetRules? {
  (before, some(ending)) =
    text.cut('/') else return SetRules.just_a_tiebreak(try parse_tiebreak_target(text))

  target = try Count.of(try parse_size(before))
  if ending == "adv" {
    return SetRules { race: Race.to(target), decider: :advantage }
  }

  if ending == "game" {
    return SetRules { race: Race.to(target), decider: :deciding_game }
  }

  (tiebreak, at) = ending.cut('@')
  tie_at = if at is some(digits) { try parse_size(digits) } else { target }

  // A set could pass an earlier tie by, and the rules wouldn't say what decides it then.
  if tie_at < target - 1 { return none }
  SetRules {
    race: Race { target, tie_at },
    decider: :tiebreak(try parse_tiebreak_target(tiebreak)),
  }
}

fn parse_tiebreak_target(text: Str) -> Count? {
  Count.of(try parse_size(try text.strip_prefix("tb")))
}

fn parse_size(text: Str) -> Size? { Size.of(try text.parse_digits(10)) }
