// The recurrences work on whole-number odds, so they never divide or round.
import big { Nat }
import ./chance { Chance }

pub table Player | label: Str {
  a              | "A"
  b              | "B"
}

pub fn Player.other(self) -> Player {
  claim result != self

  if self == :a { :b } else { :a }
}

// The odds are `a` to `b` that A wins, so A's chance is a / (a + b).
pub data Odds { a: Nat, b: Nat }

// These give the odds as numbers, for claims.
pub spec fn Odds.weight(self, winner: Player) -> Int {
  if winner == :a { @a.value() } else { @b.value() }
}

pub spec fn Odds.total_weight(self) -> Int { @a.value() + @b.value() }
pub spec fn Odds.is_certain(self, winner: Player) -> Bool { @weight(winner.other()) == 0 }

pub spec fn Odds.is_all_for(self, winner: Player) -> Bool {
  @is_certain(winner) and @weight(winner) > 0
}

pub fn Odds.zero() -> Odds { Odds { a: Nat.zero(), b: Nat.zero() } }

// Gives all of `total` to one player.
pub fn Odds.certain(winner: Player, take total: Nat) -> Odds {
  if winner == :a { Odds { a: total, b: Nat.zero() } } else { Odds { a: Nat.zero(), b: total } }
}

pub fn Odds.sure_win(winner: Player) -> Odds {
  claim result.is_all_for(winner)

  Odds.certain(winner, Nat.from_u64(1))
}

// Returns the odds of a contest that `player` wins with this chance.
pub fn Odds.of(player: Player, chance: Chance) -> Odds {
  claim result.weight(player) == chance.part.value()
    and result.total_weight() == chance.whole.value()

  rest = chance.whole.checked_sub(chance.part) else panic("a chance is at most 1")
  if player == :a { Odds { a: chance.part, b: rest } } else { Odds { a: rest, b: chance.part } }
}

pub fn Odds.chance(self, player: Player) -> Chance {
  claim result.part.value() == @weight(player) and result.whole.value() == @total_weight()

  Chance { part: if player == :a { @a } else { @b }, whole: @total() }
}

pub fn Odds.total(self) -> Nat { @a.add(@b) }
pub fn Odds.add(self, other: Odds) -> Odds { Odds { a: @a.add(other.a), b: @b.add(other.b) } }
pub fn Odds.scaled(self, factor: Nat) -> Odds { Odds { a: @a.mul(factor), b: @b.mul(factor) } }

// Returns the odds of something that this contest leads to, given its odds once A or B has won the
// contest. Those have to be out of the same total.
pub fn Odds.leading_to(self, after_a: Odds, after_b: Odds) -> Odds {
  after_a.scaled(@a).add(after_b.scaled(@b))
}

// Returns the odds from a tie that takes a lead of two to end, where the contests come in pairs
// with these odds. A pair that's split brings the tie back, so only the pairs that one player
// sweeps count. Returns none if every pair is split, so that the tie never ends.
pub fn win_by_two(first: Odds, second: Odds) -> Odds? {
  claim (result is none)
    == (first.a.value() * second.a.value() + first.b.value() * second.b.value() == 0)
  claim if result is some(tie) { tie.total_weight() > 0 }

  // Each player's chance x solves the endless recurrence, x = P(sweep) + P(split) * x. Both sides
  // are multiplied by the totals here.
  claim if result is some(tie) {
    every player: Player {
      tie.weight(player) * first.total_weight() * second.total_weight()
        == first.weight(player) * second.weight(player) * tie.total_weight()
          + (first.a.value() * second.b.value() + first.b.value() * second.a.value()) * tie.weight(
            player
          )
    }
  }

  sweeps = Odds { a: first.a.mul(second.a), b: first.b.mul(second.b) }
  if sweeps.total().is_zero() { none } else { sweeps }
}
