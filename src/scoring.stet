// What the chances of a game, a tiebreak or a set are, for claims. This only plays the rules out,
// one contest at a time and for any number of contests. It knows nothing of how the solver treats a
// tie.
import ./odds { Odds, Player }
import ./race { Outcome, Parity }
import ./serving { Serving }

// Any whole number. An `every` or an `any` over Int would stop at 64 bits.
pub spec data Number { value: Int }

// The winner is the first to have `target` contests and this lead, or else the tiebreak's winner.
pub spec data Finish { target: Int, lead: Int, tiebreak_at: Int? = none }

pub spec fn Finish.is_over(self, a: Int, b: Int) -> Bool {
  (max(a, b) >= @target and (a - b).abs() >= @lead) or (@tiebreak_at is some(at) and a + b > 2 * at)
}

// Whether some run of contests leads from 0-0 to this score, whatever their chances.
pub spec fn Finish.can_reach(self, a: Int, b: Int) -> Bool {
  decreases a + b

  if a < 0 or b < 0 { return false }
  if a + b == 0 { return true }
  (@can_reach(a - 1, b) and not @is_over(a - 1, b))
    or (@can_reach(a, b - 1) and not @is_over(a, b - 1))
}

pub spec fn Finish.can_be_open_at(self, score: (Int, Int)) -> Bool {
  @can_reach(score.0, score.1) and not @is_over(score.0, score.1)
}

pub spec fn Finish.can_end_at(self, score: (Int, Int)) -> Bool {
  @can_reach(score.0, score.1) and @is_over(score.0, score.1)
}

// A finish, with the odds of each contest on the way to it, and of its tiebreak if it has one.
// The chances are for play from the score `from`, though the serve order is counted from 0-0.
pub spec data Scoring {
  finish: Finish,
  serving: Serving,
  tiebreak_odds: Odds? = none,
  from: (Int, Int) = (0, 0),
}

// The odds of the next contest. A tiebreak is one contest, as any other game is.
pub spec fn Scoring.odds(self, played: Int) -> Odds {
  if @finish.tiebreak_at is some(at) and played == 2 * at and @tiebreak_odds is some(odds) {
    return odds
  }

  @serving.umpires_odds(played)
}

pub spec type Standing = won(winner: Player, length: Parity) | open

// The total that the weights are out of, for the contests from `played` up to `limit`.
pub spec fn Scoring.total(self, played: Int, limit: Int) -> Int {
  claim result >= 0
  decreases limit - played

  if played >= limit { return 1 }
  @odds(played).total_weight() * @total(played + 1, limit)
}

// The chance, from the score `a`-`b`, that things stand this way after `limit` contests in all.
pub spec fn Scoring.weight(self, standing: Standing, a: Int, b: Int, limit: Int) -> Int {
  claim result >= 0
  decreases limit - a - b

  if @finish.is_over(a, b) {
    is_this_result = standing is :won(winner, length)
      and (winner == :a) == (a > b)
      and (length == :even) == ((a + b) % 2 == 0)
    return if is_this_result { @total(a + b, limit) } else { 0 }
  }

  if a + b >= limit {
    return if standing is :open { 1 } else { 0 }
  }

  next = @odds(a + b)
  next.weight(:a) * @weight(standing, a + 1, b, limit)
    + next.weight(:b) * @weight(standing, a, b + 1, limit)
}

// However long play goes on, those chances add up to 1.
pub proof fn no_chance_is_lost(scoring: Scoring, a: Int, b: Int, limit: Int) {
  claim scoring.total(a + b, limit)
    == scoring.weight(:open, a, b, limit)
      + scoring.weight(:won(:a, :even), a, b, limit)
      + scoring.weight(:won(:a, :odd), a, b, limit)
      + scoring.weight(:won(:b, :even), a, b, limit)
      + scoring.weight(:won(:b, :odd), a, b, limit)
  decreases limit - a - b

  if a + b < limit {
    no_chance_is_lost(scoring, a + 1, b, limit)
    no_chance_is_lost(scoring, a, b + 1, limit)
  }
}

// Whether `part / whole` is at most `other_part / other_whole`.
pub spec fn is_at_most(part: Int, whole: Int, other_part: Int, other_whole: Int) -> Bool {
  opaque
  part * other_whole <= other_part * whole
}

// Whether the chance of this standing after `limit` contests is at most `part / whole`.
pub spec fn Scoring.has_at_most(
  self,
  standing: Standing,
  limit: Int,
  part: Int,
  whole: Int,
) -> Bool {
  (a, b) = @from
  is_at_most(@weight(standing, a, b, limit), @total(a + b, limit), part, whole)
}

// Whether play is over, but for one chance in `many`, after enough contests.
pub spec fn Scoring.ends_but_for_one_in(self, many: Int) -> Bool {
  any limit: Number { @has_at_most(:open, limit.value, 1, many) }
}

// Whether there's no chance of playing forever.
pub spec fn Scoring.is_sure_to_end(self) -> Bool {
  every many: Number { @ends_but_for_one_in(many.value) }
}

// Whether the chance of this result within `limit` contests is at most what `outcome` gives it.
pub spec fn Scoring.is_within(
  self,
  outcome: Outcome,
  winner: Player,
  length: Parity,
  limit: Int,
) -> Bool {
  @has_at_most(:won(winner, length), limit, outcome.weight(winner, length), outcome.total_weight())
}

// Whether these are the exact chances. Each is at least the chance of that result within any number
// of contests. Those chances come as near to a total of 1 as you like, and the outcome's own add up
// to 1, so none of them has room to be any more.
pub spec fn Scoring.gives(self, outcome: Outcome) -> Bool {
  opaque
  outcome.total_weight() > 0 and @is_sure_to_end() and every limit: Number {
    every winner: Player {
      every length: Parity { @is_within(outcome, winner, length, limit.value) }
    }
  }
}

// Whether these are the exact odds of winning, however long that takes.
pub spec fn Scoring.gives_odds(self, odds: Odds) -> Bool {
  odds.total_weight() > 0 and any outcome: Outcome {
    @gives(outcome)
      and odds.weight(:a) == outcome.weight(:a, :even) + outcome.weight(:a, :odd)
      and odds.weight(:b) == outcome.weight(:b, :even) + outcome.weight(:b, :odd)
  }
}

// Whether things are certain to stand this way after `limit` contests.
pub spec fn Scoring.is_sure(self, standing: Standing, limit: Int) -> Bool {
  (a, b) = @from
  @weight(standing, a, b, limit) == @total(a + b, limit) and @total(a + b, limit) > 0
}

pub spec fn Scoring.is_sure_to_give(self, winner: Player, length: Parity) -> Bool {
  any limit: Number { @is_sure(:won(winner, length), limit.value) }
}

// What each player has at the first deuce that play is at, or can come to.
pub spec fn Scoring.next_deuce(self) -> Int { max(@finish.target - 1, max(@from.0, @from.1)) }

// Whether the score is sure to come to `tie`-`tie`. From one short of the target, that's the only
// score of its length that leaves play open.
pub spec fn Scoring.is_sure_to_reach(self, tie: Int) -> Bool {
  tie >= @next_deuce() and @is_sure(:open, 2 * tie)
}

// Whether this is the first deuce, and play is sure to reach it and to go on forever.
pub spec fn Scoring.sticks_at(self, tie: Int) -> Bool {
  tie == @next_deuce() and every limit: Number { @is_sure(:open, limit.value) }
}
