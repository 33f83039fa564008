// A game, a tiebreak, a set and a match are all races to a target. This solves one by working back
// from the tie that decides it to 0-0.
import big { Nat }
import ./odds { Odds, Player, win_by_two }
import ./serving { Serving }

pub type Count = Int where 1 <= it <= 1 << 56  // Any Size but zero.

// The winner is the first to have `target` contests and a lead of two. If nobody has by the time
// that both have `tie_at`, something else decides: deuce, a tiebreak or one more contest.
pub data Race { target: Count, tie_at: Size } where tie_at >= target - 1

// Returns the race whose tie comes when both players are one short of the target.
pub fn Race.to(target: Count) -> Race { Race { target, tie_at: target - 1 } }

// Returns the most that either player can have in a race that's still open after this many
// contests.
pub fn Race.highest_open(self, played: Int) -> Int {
  min(played, max(@target - 1, (played + 1) / 2))
}

// Whether an even or an odd number of contests was played. For a set, that says who serves next.
pub type Parity = even | odd

pub fn Parity.of(count: Int) -> Parity {
  if count % 2 == 0 { :even } else { :odd }
}

// The odds of a race, split by its length. All four numbers are shares of one total.
pub data Outcome { even: Odds, odd: Odds }

pub spec fn Outcome.weight(self, winner: Player, length: Parity) -> Int {
  if length == :even { @even.weight(winner) } else { @odd.weight(winner) }
}

pub spec fn Outcome.total_weight(self) -> Int { @even.total_weight() + @odd.total_weight() }

// Returns the outcome of a race whose length is known.
pub fn Outcome.of(take odds: Odds, length: Parity) -> Outcome {
  match length {
    :even => Outcome { even: odds, odd: Odds.zero() }
    :odd => Outcome { even: Odds.zero(), odd: odds }
  }
}

// Returns the odds of winning, however long it takes.
pub fn Outcome.odds(self) -> Odds { @even.add(@odd) }

pub fn Outcome.scaled(self, factor: Nat) -> Outcome {
  Outcome { even: @even.scaled(factor), odd: @odd.scaled(factor) }
}

// Returns the outcome from a score, given the next contest's odds and where each result leads.
fn before_contest(contest: Odds, after_a: Outcome, after_b: Outcome) -> Outcome {
  Outcome {
    even: contest.leading_to(after_a.even, after_b.even),
    odd: contest.leading_to(after_a.odd, after_b.odd),
  }
}

// The outcome from each score that's open after `played` contests, from A's highest score down.
// Each is out of `total`.
type Row { played: Int, outcomes: List<Outcome>, total: Nat }

// Returns the outcome from the score at which A has `a`. If that isn't open, the leader has won.
fn Row.outcome(self, race: Race, a: Int) -> Outcome {
  if @outcomes.get(race.highest_open(@played) - a) is some(open) { return open }
  leader: Player = if 2 * a > @played { :a } else { :b }
  Outcome.of(Odds.certain(leader, copy @total), Parity.of(@played))
}

// Returns the row for one contest earlier.
fn Row.previous(self, race: Race, contest: Odds) -> Row {
  played = @played - 1
  highest = race.highest_open(played)
  var outcomes = List<Outcome>()
  for a in reverse played - highest..highest + 1 {
    outcomes.push(before_contest(contest, @outcome(race, a + 1), @outcome(race, a)))
  }

  Row { played, outcomes, total: @total.mul(contest.total()) }
}

// Returns the outcome from 0-0, given the outcome from the tie.
pub fn Race.play(self, serving: Serving, tie: Outcome) -> Outcome {
  var row = Row { played: 2 * @tie_at, outcomes: [tie], total: tie.odds().total() }
  while row.played > 0 { row = row.previous(self, serving.odds(row.played - 1)) }
  row.outcome(self, 0)
}

// Returns the outcome if one more contest, with these odds, decides the tie.
pub fn Race.play_with_decider(self, serving: Serving, decider: Odds) -> Outcome {
  @play(serving, Outcome.of(decider, :odd))
}

// Returns the outcome if play goes on from the tie until someone leads by two, or none if nobody
// ever can. In every rotation, each pair of contests from a tie has the same two servers.
pub fn Race.play_with_deuce(self, serving: Serving) -> Outcome? {
  deuce = try win_by_two(serving.odds(2 * @tie_at), serving.odds(2 * @tie_at + 1))
  @play(serving, Outcome.of(deuce, :even))
}
