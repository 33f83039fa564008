// Lemmas that the closed form for a deuce is the limit of playing it out.
part of race

// The shares of the two contests from `tie`-`tie` in which this player wins both.
spec fn sweeps(rules: Scoring, winner: Player, tie: Int) -> Int {
  claim result >= 0

  rules.odds(2 * tie).weight(winner) * rules.odds(2 * tie + 1).weight(winner)
}

// The shares in which they win one each.
spec fn splits(rules: Scoring, tie: Int) -> Int {
  claim result >= 0

  (first, second) = (rules.odds(2 * tie), rules.odds(2 * tie + 1))
  first.weight(:a) * second.weight(:b) + first.weight(:b) * second.weight(:a)
}

spec fn pair_total(rules: Scoring, tie: Int) -> Int {
  sweeps(rules, :a, tie) + sweeps(rules, :b, tie) + splits(rules, tie)
}

// Each pair has the same two servers, though in a tiebreak they take turns to go first.
proof fn pairs_are_alike(rules: Scoring, tie: Int) {
  require rules.tiebreak is none, tie >= 0
  claim sweeps(rules, :a, tie) == sweeps(rules, :a, 0)
  claim sweeps(rules, :b, tie) == sweeps(rules, :b, 0)
  claim splits(rules, tie) == splits(rules, 0)
}

spec fn is_deuce(rules: Scoring, tie: Int) -> Bool {
  rules.lead == 2 and rules.tiebreak is none and 1 <= rules.target <= tie + 1
}

// The shares of a pair that end play this way.
spec fn ending_in(rules: Scoring, standing: Standing, tie: Int) -> Int {
  if standing is :won(winner, :even) { sweeps(rules, winner, tie) } else { 0 }
}

// Two contests from deuce, play is either over or back at deuce.
proof fn after_a_pair(rules: Scoring, standing: Standing, tie: Int, limit: Int) {
  require is_deuce(rules, tie), 2 * tie + 2 <= limit

  spec rest = rules.total(2 * tie + 2, limit)
  spec again = rules.weight(standing, tie + 1, tie + 1, limit)
  claim rules.total(2 * tie, limit) == pair_total(rules, tie) * rest
  claim rules.weight(standing, tie, tie, limit)
    == ending_in(rules, standing, tie) * rest + splits(rules, tie) * again

  second = rules.odds(2 * tie + 1)
  for_a = if standing == :won(:a, :even) { rest } else { 0 }
  for_b = if standing == :won(:b, :even) { rest } else { 0 }

  // A sweep ends play, and a split comes back level.
  prove rules.weight(standing, tie + 2, tie, limit) == for_a
  prove rules.weight(standing, tie, tie + 2, limit) == for_b
  prove rules.weight(standing, tie + 1, tie, limit)
    == second.weight(:a) * for_a + second.weight(:b) * again
  prove rules.weight(standing, tie, tie + 1, limit)
    == second.weight(:a) * again + second.weight(:b) * for_b
  prove rules.total(2 * tie + 1, limit) == second.total_weight() * rest
}

// No result from deuce ever has more than its share of the sweeps.
proof fn sweeps_cover(rules: Scoring, winner: Player, length: Parity, tie: Int, limit: Int) {
  require is_deuce(rules, tie)

  spec won = Standing.won(winner, length)
  spec wins = ending_in(rules, won, 0)
  spec all_sweeps = sweeps(rules, :a, 0) + sweeps(rules, :b, 0)
  claim is_at_most(
    rules.weight(won, tie, tie, limit),
    rules.total(2 * tie, limit),
    wins,
    all_sweeps,
  )

  decreases limit - 2 * tie

  if 2 * tie + 2 <= limit {
    sweeps_cover(rules, winner, length, tie + 1, limit)
    after_a_pair(rules, won, tie, limit)
    pairs_are_alike(rules, tie)  // So this pair's sweeps are the first one's.
    fractions.pair_keeps_bound(
      ending_in(rules, won, tie),
      sweeps(rules, :a, tie) + sweeps(rules, :b, tie),
      splits(rules, tie),
      rules.weight(won, tie + 1, tie + 1, limit),
      rules.total(2 * tie + 2, limit),
    )
  } else {
    prove rules.weight(won, tie + 1, tie, limit) == 0
      and rules.weight(won, tie, tie + 1, limit) == 0
  }
}

// If a pair can be swept, each one that's played makes it less likely that play goes on.
proof fn deuce_runs_out(rules: Scoring, tie: Int, last_tie: Int) {
  require is_deuce(rules, tie), tie <= last_tie, sweeps(rules, :a, 0) + sweeps(rules, :b, 0) > 0

  spec limit = 2 * last_tie
  spec total = pair_total(rules, 0)
  claim is_at_most(
    rules.weight(:open, tie, tie, limit),
    rules.total(2 * tie, limit),
    total,
    total + last_tie - tie,
  )

  decreases last_tie - tie

  if tie < last_tie {
    deuce_runs_out(rules, tie + 1, last_tie)
    after_a_pair(rules, :open, tie, limit)
    pairs_are_alike(rules, tie)
    fractions.pair_shrinks_bound(
      pair_total(rules, tie),
      splits(rules, tie),
      rules.weight(:open, tie + 1, tie + 1, limit),
      rules.total(2 * tie + 2, limit),
      total + last_tie - tie - 1,
    )
  }
}

// Whether the tie's outcome is the closed form, in which only the sweeps count.
spec fn Setup.has_deuce_of(self, rules: Scoring) -> Bool {
  is_deuce(rules, @race.tie_at)
    and @tie.even.weight(:a) == sweeps(rules, :a, @race.tie_at)
    and @tie.even.weight(:b) == sweeps(rules, :b, @race.tie_at)
    and @tie.even.total_weight() > 0
    and @tie.odd.total_weight() == 0
}

proof fn deuce_is_exact(setup: Setup, rules: Scoring, outcome: Outcome) {
  require setup.leads_to(rules.from.0, rules.from.1, outcome), setup.starts_by_tie(rules)
  claim if setup.is_start_of(rules) and setup.has_deuce_of(rules) { rules.gives(outcome) }

  if setup.is_start_of(rules) and setup.has_deuce_of(rules) {
    tie = setup.race.tie_at
    (a, b) = rules.from
    total_stays_positive(setup, a + b)
    pairs_are_alike(rules, tie)
    prove every many: Number { rules.ends_but_for_one_in(many.value) } by {
      total = pair_total(rules, 0)
      pairs = max(total * many.value, 0)
      limit = 2 * (tie + pairs)
      deuce_runs_out(rules, tie, tie + pairs)
      fractions.bound_cancels(
        rules.weight(:open, tie, tie, limit),
        rules.total(2 * tie, limit),
        total,
        many.value,
        total + pairs,
      )
      ends_from_tie(setup, rules, Number { value: limit }, many.value)
    }

    prove every limit: Number {
      every winner: Player {
        every length: Parity { rules.is_within(outcome, winner, length, limit.value) }
      }
    } by {
      sweeps_cover(rules, winner, length, tie, limit.value)
      covers_earlier(setup, rules, winner, length, a, b, limit.value)
    }
  }
}
