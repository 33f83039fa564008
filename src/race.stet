// A game, a tiebreak and a set are each a race to a target. This solves one by working back from
// the tie that decides it to the score that play starts from. A match is solved in matches.stet,
// since who opens each of its sets depends on how long the last one was.
part proofs/race, proofs/ties, proofs/deuce, proofs/long_ties

import big { Nat }
import ./odds { Odds, Player, win_by_two }
import ./proofs/fractions
import ./score { Score, love_all }
import ./scoring { Finish, Number, Scoring, Standing, is_at_most }
import ./serving { Serving }

pub type Count = Int where 1 <= it <= 1 << 56  // Any Size but zero.

// The winner is the first to have `target` contests and a lead of two. If nobody has by the time
// that both have `tie_at`, something else decides: deuce, a tiebreak or one more contest.
pub data Race { target: Count, tie_at: Size } where tie_at >= target - 1

// Returns the race whose tie comes when both players are one short of the target.
pub fn Race.to(target: Count) -> Race { Race { target, tie_at: target - 1 } }

// Returns the most that either player can have in a race that's still open after this many
// contests.
pub fn Race.highest_open(self, played: Int) -> Int {
  min(played, max(@target - 1, (played + 1) / 2))
}

// Whether an even or an odd number of contests was played. For a set, that says who serves next.
pub type Parity = even | odd

pub fn Parity.of(count: Int) -> Parity {
  if count % 2 == 0 { :even } else { :odd }
}

// The odds of a race, split by its length. All four numbers are shares of one total.
pub data Outcome { even: Odds, odd: Odds }

pub spec fn Outcome.weight(self, winner: Player, length: Parity) -> Int {
  if length == :even { @even.weight(winner) } else { @odd.weight(winner) }
}

pub spec fn Outcome.total_weight(self) -> Int { @even.total_weight() + @odd.total_weight() }

pub spec fn Outcome.gives_chance(self, player: Player) -> Bool {
  @weight(player, :even) + @weight(player, :odd) > 0
}

// Returns the outcome of a race whose length is known.
pub fn Outcome.of(take odds: Odds, length: Parity) -> Outcome {
  match length {
    :even => Outcome { even: odds, odd: Odds.zero() }
    :odd => Outcome { even: Odds.zero(), odd: odds }
  }
}

// Returns the odds of winning, however long it takes.
pub fn Outcome.odds(self) -> Odds { @even.add(@odd) }

pub fn Outcome.scaled(self, factor: Nat) -> Outcome {
  claim result.total_weight() == @total_weight() * factor.value()
  claim every winner: Player {
    every length: Parity {
      result.weight(winner, length) == @weight(winner, length) * factor.value()
    }
  }

  Outcome { even: @even.scaled(factor), odd: @odd.scaled(factor) }
}

// Whether each chance here is the average of those in two outcomes, at the odds of `contest`.
pub spec fn Outcome.is_average(self, contest: Odds, won_by_a: Outcome, won_by_b: Outcome) -> Bool {
  @total_weight() == contest.total_weight() * won_by_a.total_weight() * won_by_b.total_weight()
    and every winner: Player {
      every length: Parity {
        @weight(winner, length)
          == won_by_a.weight(winner, length) * (contest.weight(:a) * won_by_b.total_weight())
            + won_by_b.weight(winner, length) * (contest.weight(:b) * won_by_a.total_weight())
      }
    }
}

// Returns the outcome of a race, given the odds of its next contest and the outcome once A or B has
// won that.
pub fn Outcome.after(contest: Odds, won_by_a: Outcome, won_by_b: Outcome) -> Outcome {
  claim result.is_average(contest, won_by_a, won_by_b)
  claim if contest.total_weight() > 0
      and won_by_a.total_weight() > 0
      and won_by_b.total_weight() > 0 {
    result.total_weight() > 0
  }

  by_a = won_by_a.scaled(contest.a.mul(won_by_b.odds().total()))
  by_b = won_by_b.scaled(contest.b.mul(won_by_a.odds().total()))
  Outcome { even: by_a.even.add(by_b.even), odd: by_a.odd.add(by_b.odd) }
}

// All that settles a race's outcome. `tie` is its outcome from the tie.
pub data Setup { race: Race, serving: Serving, tie: Outcome }

pub spec fn Setup.has_chance_in_contest(self, player: Player) -> Bool {
  @serving.umpires_odds(0).weight(player) > 0
}

// The total that the weights are out of, after this many contests.
pub spec fn Setup.total_from(self, played: Int) -> Int {
  claim result >= 0
  decreases 2 * @race.tie_at - played

  if played >= 2 * @race.tie_at { return @tie.total_weight() }
  @serving.umpires_odds(played).total_weight() * @total_from(played + 1)
}

// The textbook recurrence, for the chance of one result from the score `a`-`b`.
pub spec fn Setup.weight_from(self, winner: Player, length: Parity, a: Int, b: Int) -> Int {
  claim result >= 0
  decreases 2 * @race.tie_at - a - b

  if max(a, b) >= @race.target and (a - b).abs() >= 2 {
    is_this_result = (winner == :a) == (a > b) and (length == :even) == ((a + b) % 2 == 0)
    return if is_this_result { @total_from(a + b) } else { 0 }
  }

  if a + b >= 2 * @race.tie_at { return @tie.weight(winner, length) }
  next = @serving.umpires_odds(a + b)
  next.weight(:a) * @weight_from(winner, length, a + 1, b)
    + next.weight(:b) * @weight_from(winner, length, a, b + 1)
}

// Whether this is the recurrence's outcome from `a`-`b`, with none of the chance missing.
pub spec fn Setup.leads_to(self, a: Int, b: Int, outcome: Outcome) -> Bool {
  outcome.total_weight() == @total_from(a + b)
    and outcome.weight(:a, :even) == @weight_from(:a, :even, a, b)
    and outcome.weight(:a, :odd) == @weight_from(:a, :odd, a, b)
    and outcome.weight(:b, :even) == @weight_from(:b, :even, a, b)
    and outcome.weight(:b, :odd) == @weight_from(:b, :odd, a, b)
}

// The outcome from each score that's open after `played` contests, from A's highest score down.
// Each is out of `total`.
type Row { played: Int, outcomes: List<Outcome>, total: Nat }

spec fn Setup.is_solved(self, row: Row) -> Bool {
  highest = @race.highest_open(row.played)
  0 <= row.played <= 2 * @race.tie_at
    and row.total.value() == @total_from(row.played)
    and row.outcomes.size == 2 * highest - row.played + 1
    and every at, outcome in row.outcomes {
      @leads_to(highest - at, row.played - highest + at, outcome)
    }
}

// Returns the outcome from the score at which A has `a`. If that isn't open, the leader has won.
fn Setup.outcome_at(self, row: Row, a: Int) -> Outcome {
  proved require @is_solved(row) and 0 <= a <= row.played
  claim @leads_to(a, row.played - a, result)

  if row.outcomes.get(@race.highest_open(row.played) - a) is some(open) { return open }
  leader: Player = if 2 * a > row.played { :a } else { :b }
  Outcome.of(Odds.certain(leader, copy row.total), Parity.of(row.played))
}

// Returns the outcome from the start of a contest, when A has `a`. `after` is the row for when that
// contest is over.
fn Setup.outcome_before(self, after: Row, a: Int) -> Outcome {
  proved require @is_solved(after) and after.played > 0
  proved require max(a, after.played - 1 - a) <= @race.highest_open(after.played - 1)
  claim @leads_to(a, after.played - 1 - a, result)

  contest = @serving.odds(after.played - 1)
  won_by_a = @outcome_at(after, a + 1)
  won_by_b = @outcome_at(after, a)
  even = contest.leading_to(won_by_a.even, won_by_b.even)
  odd = contest.leading_to(won_by_a.odd, won_by_b.odd)

  // Both ways on are out of the same total, so no chance is lost.
  prove won_by_a.total_weight() == @total_from(after.played)
  prove won_by_b.total_weight() == @total_from(after.played)
  prove even.total_weight() + odd.total_weight()
    == contest.total_weight() * @total_from(after.played)
  Outcome { even, odd }
}

// Returns the row for one contest earlier.
fn Setup.row_before(self, row: Row) -> Row {
  proved require @is_solved(row) and row.played > 0
  claim @is_solved(result) and result.played == row.played - 1

  played = row.played - 1
  highest = @race.highest_open(played)
  var outcomes = List<Outcome>()
  for a in reverse played - highest..highest + 1 { outcomes.push(@outcome_before(row, a)) }

  Row { played, outcomes, total: row.total.mul(@serving.odds(played).total()) }
}

// Returns the outcome from `a`-`b`, which is open and no later than the tie.
pub fn Setup.play(self, a: Size, b: Size) -> Outcome {
  require max(a, b) <= @race.highest_open(a + b), a + b <= 2 * @race.tie_at
  claim @leads_to(a, b, result)

  // With one server, a player who can win neither a contest nor the tie can't win the race, and one
  // who can win both can.
  claim every player: Player {
    if @serving.rotation == :same_server
        and @has_chance_in_contest(player) == @tie.gives_chance(player) {
      result.gives_chance(player) == @has_chance_in_contest(player)
    }
  } by {
    chance_carries_through(self, :a, a, b)
    chance_carries_through(self, :b, b, a)
  }

  var row = Row { played: 2 * @race.tie_at, outcomes: [@tie], total: @tie.odds().total() }
  while row.played > a + b {
    invariant @is_solved(row) and row.played >= a + b

    row = @row_before(row)
  }

  @outcome_at(row, a)
}

// Returns the outcome if one more contest, with these odds, decides the tie.
pub fn Race.play_with_decider(
  self,
  serving: Serving,
  decider: Odds,
  from: Score = love_all,
) -> Outcome {
  spec with_tiebreak = Scoring {
    finish: Finish { target: @target, lead: 2, tiebreak_at: @tie_at },
    serving,
    tiebreak_odds: decider,
    from: from.value(),
  }

  claim if serving.contests.is_playable() and decider.total_weight() > 0 {
    with_tiebreak.gives(result)
  }

  // If the decider is just the next contest, and comes one short of the target, any lead wins.
  spec by_one = Scoring { finish: Finish { target: @target, lead: 1 }, serving, from: from.value() }
  claim if serving.contests.is_playable()
      and @tie_at == @target - 1
      and decider == serving.umpires_odds(2 * @tie_at) {
    by_one.gives(result)
  }

  (a, b) = from.within(@tie_at) else panic("a race with a decider isn't open past its tie")
  setup = Setup { race: self, serving, tie: Outcome.of(decider, :odd) }
  outcome = setup.play(a, b)
  proof decider_is_exact(setup, with_tiebreak, outcome)
  proof decider_is_exact(setup, by_one, outcome)  // The same lemma gives the second claim.
  outcome
}

// The short race that stands in for a long tie. Its target is 1, so any lead of two wins. Its tie
// is at 2 because the solver can't start past the tie, and a score that's wound back may be 2-1.
const stand_in = Race { target: 1, tie_at: 2 }

// Returns a race and a score in it that play out as this race does from an open score, if it has
// deuce. Past the first deuce, only the lead and the serve order matter, and that repeats every
// four contests. So a short race stands in for a tie of any length.
fn Race.shortened(self, from: Score) -> (Race, Size, Size) {
  require from.within(@tie_at) is not none or from.is_close()
  claim (result.0 == self and result.1 == from.a.value() and result.2 == from.b.value())
    or (result.0.target == 1 and is_wound_back(@target, from.value(), (result.1, result.2)))

  if from.within(@tie_at) is some((a, b)) { return (self, a, b) }

  // Taking an even number from each player keeps the lead and the place in the serve order.
  level: Size = if from.low().is_odd() { 1 } else { 0 }
  match from.leader() {
    some(:a) => (stand_in, level + 1, level)
    some(:b) => (stand_in, level, level + 1)
    none => (stand_in, level, level)
  }
}

// Returns the outcome if play goes on from the tie until someone leads by two, or none if nobody
// ever can from there. In every rotation, each pair of contests from a tie has the same two
// servers.
pub fn Race.play_with_deuce(self, serving: Serving, from: Score = love_all) -> Outcome? {
  spec by_two = Scoring { finish: Finish { target: @target, lead: 2 }, serving, from: from.value() }
  claim if serving.contests.is_playable() and result is some(outcome) { by_two.gives(outcome) }

  (race, a, b) = @shortened(from)
  deuce = try win_by_two(serving.odds(2 * race.tie_at), serving.odds(2 * race.tie_at + 1))
  setup = Setup { race, serving, tie: Outcome.of(deuce, :even) }
  outcome = setup.play(a, b)
  spec short = Scoring { finish: Finish { target: race.target, lead: 2 }, serving, from: (a, b) }
  proof deuce_is_exact(setup, short, outcome)
  proof wound_back_is_exact(by_two, short, outcome)
  outcome
}
