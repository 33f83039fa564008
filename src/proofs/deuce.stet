// Lemmas that the closed form for a deuce is the limit of playing it out.
part of race

// The shares of the two contests from `tie`-`tie` in which this player wins both.
spec fn sweeps(scoring: Scoring, winner: Player, tie: Int) -> Int {
  claim result >= 0

  scoring.odds(2 * tie).weight(winner) * scoring.odds(2 * tie + 1).weight(winner)
}

// The shares in which they win one each.
spec fn splits(scoring: Scoring, tie: Int) -> Int {
  claim result >= 0

  (first, second) = (scoring.odds(2 * tie), scoring.odds(2 * tie + 1))
  first.weight(:a) * second.weight(:b) + first.weight(:b) * second.weight(:a)
}

spec fn pair_total(scoring: Scoring, tie: Int) -> Int {
  sweeps(scoring, :a, tie) + sweeps(scoring, :b, tie) + splits(scoring, tie)
}

// Each pair has the same two servers, though in a tiebreak they take turns to go first.
proof fn pairs_are_alike(scoring: Scoring, tie: Int) {
  require scoring.finish.tiebreak_at is none, tie >= 0
  claim sweeps(scoring, :a, tie) == sweeps(scoring, :a, 0)
  claim sweeps(scoring, :b, tie) == sweeps(scoring, :b, 0)
  claim splits(scoring, tie) == splits(scoring, 0)
}

spec fn is_deuce(scoring: Scoring, tie: Int) -> Bool {
  scoring.finish.lead == 2
    and scoring.finish.tiebreak_at is none
    and 1 <= scoring.finish.target <= tie + 1
}

// The shares of a pair that end play this way.
spec fn ending_in(scoring: Scoring, standing: Standing, tie: Int) -> Int {
  if standing is :won(winner, :even) { sweeps(scoring, winner, tie) } else { 0 }
}

// Two contests from deuce, play is either over or back at deuce.
proof fn after_a_pair(scoring: Scoring, standing: Standing, tie: Int, limit: Int) {
  require is_deuce(scoring, tie), 2 * tie + 2 <= limit

  spec rest = scoring.total(2 * tie + 2, limit)
  spec again = scoring.weight(standing, tie + 1, tie + 1, limit)
  claim scoring.total(2 * tie, limit) == pair_total(scoring, tie) * rest
  claim scoring.weight(standing, tie, tie, limit)
    == ending_in(scoring, standing, tie) * rest + splits(scoring, tie) * again

  second = scoring.odds(2 * tie + 1)
  for_a = if standing == :won(:a, :even) { rest } else { 0 }
  for_b = if standing == :won(:b, :even) { rest } else { 0 }

  // A sweep ends play, and a split comes back level.
  prove scoring.weight(standing, tie + 2, tie, limit) == for_a
  prove scoring.weight(standing, tie, tie + 2, limit) == for_b
  prove scoring.weight(standing, tie + 1, tie, limit)
    == second.weight(:a) * for_a + second.weight(:b) * again
  prove scoring.weight(standing, tie, tie + 1, limit)
    == second.weight(:a) * again + second.weight(:b) * for_b
  prove scoring.total(2 * tie + 1, limit) == second.total_weight() * rest
}

// No result from deuce ever has more than its share of the sweeps.
proof fn sweeps_cover(scoring: Scoring, winner: Player, length: Parity, tie: Int, limit: Int) {
  require is_deuce(scoring, tie)

  spec won = Standing.won(winner, length)
  spec wins = ending_in(scoring, won, 0)
  spec all_sweeps = sweeps(scoring, :a, 0) + sweeps(scoring, :b, 0)
  claim is_at_most(
    scoring.weight(won, tie, tie, limit),
    scoring.total(2 * tie, limit),
    wins,
    all_sweeps,
  )

  decreases limit - 2 * tie

  if 2 * tie + 2 <= limit {
    sweeps_cover(scoring, winner, length, tie + 1, limit)
    after_a_pair(scoring, won, tie, limit)
    pairs_are_alike(scoring, tie)  // So this pair's sweeps are the first one's.
    fractions.pair_keeps_bound(
      ending_in(scoring, won, tie),
      sweeps(scoring, :a, tie) + sweeps(scoring, :b, tie),
      splits(scoring, tie),
      scoring.weight(won, tie + 1, tie + 1, limit),
      scoring.total(2 * tie + 2, limit),
    )
  } else {
    prove scoring.weight(won, tie + 1, tie, limit) == 0
      and scoring.weight(won, tie, tie + 1, limit) == 0
  }
}

// If a pair can be swept, each one that's played makes it less likely that play goes on.
proof fn deuce_runs_out(scoring: Scoring, tie: Int, last_tie: Int) {
  require is_deuce(scoring, tie),
    tie <= last_tie,
    sweeps(scoring, :a, 0) + sweeps(scoring, :b, 0) > 0

  spec limit = 2 * last_tie
  spec total = pair_total(scoring, 0)
  claim is_at_most(
    scoring.weight(:open, tie, tie, limit),
    scoring.total(2 * tie, limit),
    total,
    total + last_tie - tie,
  )

  decreases last_tie - tie

  if tie < last_tie {
    deuce_runs_out(scoring, tie + 1, last_tie)
    after_a_pair(scoring, :open, tie, limit)
    pairs_are_alike(scoring, tie)
    fractions.pair_shrinks_bound(
      pair_total(scoring, tie),
      splits(scoring, tie),
      scoring.weight(:open, tie + 1, tie + 1, limit),
      scoring.total(2 * tie + 2, limit),
      total + last_tie - tie - 1,
    )
  }
}

// Whether the tie's outcome is the closed form, in which only the sweeps count.
spec fn Setup.has_deuce_of(self, scoring: Scoring) -> Bool {
  is_deuce(scoring, @race.tie_at)
    and @tie.even.weight(:a) == sweeps(scoring, :a, @race.tie_at)
    and @tie.even.weight(:b) == sweeps(scoring, :b, @race.tie_at)
    and @tie.even.total_weight() > 0
    and @tie.odd.total_weight() == 0
}

proof fn deuce_is_exact(setup: Setup, scoring: Scoring, outcome: Outcome) {
  require setup.leads_to(scoring.from.0, scoring.from.1, outcome), setup.starts_by_tie(scoring)
  claim if setup.is_start_of(scoring) and setup.has_deuce_of(scoring) { scoring.gives(outcome) }

  if setup.is_start_of(scoring) and setup.has_deuce_of(scoring) {
    tie = setup.race.tie_at
    (a, b) = scoring.from
    total_stays_positive(setup, a + b)
    pairs_are_alike(scoring, tie)
    prove every many: Number { scoring.ends_but_for_one_in(many.value) } by {
      total = pair_total(scoring, 0)
      pairs = max(total * many.value, 0)
      limit = 2 * (tie + pairs)
      deuce_runs_out(scoring, tie, tie + pairs)
      fractions.bound_cancels(
        scoring.weight(:open, tie, tie, limit),
        scoring.total(2 * tie, limit),
        total,
        many.value,
        total + pairs,
      )
      ends_from_tie(setup, scoring, Number { value: limit }, many.value)
    }

    prove every limit: Number {
      every winner: Player {
        every length: Parity { scoring.is_within(outcome, winner, length, limit.value) }
      }
    } by {
      sweeps_cover(scoring, winner, length, tie, limit.value)
      covers_earlier(setup, scoring, winner, length, a, b, limit.value)
    }
  }
}
