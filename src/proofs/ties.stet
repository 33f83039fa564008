// Lemmas that tie the solver, which stops at the tie, to the rules, which play on.
part of race

// Whether the two are played alike up to the tie.
spec fn Setup.is_start_of(self, scoring: Scoring) -> Bool {
  @serving.contests.is_playable()
    and scoring.serving == @serving
    and scoring.finish.target == @race.target
    and (scoring.finish.lead == 2
      or (scoring.finish.lead == 1 and @race.tie_at == @race.target - 1))
    and (scoring.finish.tiebreak_at is none or scoring.finish.tiebreak_at == @race.tie_at)
}

spec fn Setup.starts_by_tie(self, scoring: Scoring) -> Bool {
  scoring.from.0 + scoring.from.1 <= 2 * @race.tie_at
}

spec fn Setup.covers(
  self,
  scoring: Scoring,
  winner: Player,
  length: Parity,
  a: Int,
  b: Int,
  limit: Int,
) -> Bool {
  is_at_most(
    scoring.weight(:won(winner, length), a, b, limit),
    scoring.total(a + b, limit),
    @weight_from(winner, length, a, b),
    @total_from(a + b),
  )
}

// If the solver gives a result enough of the chance from the tie, it does from each earlier score.
proof fn covers_earlier(
  setup: Setup,
  scoring: Scoring,
  winner: Player,
  length: Parity,
  a: Int,
  b: Int,
  limit: Int,
) {
  require setup.is_start_of(scoring), a + b <= 2 * setup.race.tie_at
  require setup.covers(scoring, winner, length, setup.race.tie_at, setup.race.tie_at, limit)
  claim setup.covers(scoring, winner, length, a, b, limit)
  decreases 2 * setup.race.tie_at - a - b

  won = Standing.won(winner, length)
  if not scoring.finish.is_over(a, b) and a + b < 2 * setup.race.tie_at and a + b < limit {
    covers_earlier(setup, scoring, winner, length, a + 1, b, limit)
    covers_earlier(setup, scoring, winner, length, a, b + 1, limit)
    next = scoring.odds(a + b)
    fractions.averages_keep_order(
      next.weight(:a),
      next.weight(:b),
      (scoring.weight(won, a + 1, b, limit), scoring.weight(won, a, b + 1, limit)),
      scoring.total(a + b + 1, limit),
      (setup.weight_from(winner, length, a + 1, b), setup.weight_from(winner, length, a, b + 1)),
      setup.total_from(a + b + 1),
    )
  }
}

spec fn is_rarely_open(scoring: Scoring, a: Int, b: Int, limit: Int, many: Int) -> Bool {
  is_at_most(scoring.weight(:open, a, b, limit), scoring.total(a + b, limit), 1, many)
}

// Play is no likelier to go on from an earlier score than it is from the tie.
proof fn rarely_open_earlier(
  setup: Setup,
  scoring: Scoring,
  a: Int,
  b: Int,
  limit: Int,
  many: Int,
) {
  require setup.is_start_of(scoring), a + b <= 2 * setup.race.tie_at <= limit
  require is_rarely_open(scoring, setup.race.tie_at, setup.race.tie_at, limit, many)
  claim is_rarely_open(scoring, a, b, limit, many)
  decreases 2 * setup.race.tie_at - a - b

  if not scoring.finish.is_over(a, b) and a + b < 2 * setup.race.tie_at {
    rarely_open_earlier(setup, scoring, a + 1, b, limit, many)
    rarely_open_earlier(setup, scoring, a, b + 1, limit, many)
    next = scoring.odds(a + b)
    fractions.average_keeps_bound(
      next.weight(:a),
      next.weight(:b),
      (scoring.weight(:open, a + 1, b, limit), scoring.weight(:open, a, b + 1, limit)),
      scoring.total(a + b + 1, limit),
      many,
    )
  }
}

proof fn total_stays_positive(setup: Setup, played: Int) {
  require setup.serving.contests.is_playable(), setup.tie.total_weight() > 0
  claim setup.total_from(played) > 0
  decreases 2 * setup.race.tie_at - played

  if played < 2 * setup.race.tie_at { total_stays_positive(setup, played + 1) }
}

// Whether the tie's outcome is that of one more contest, which ends play.
spec fn Setup.has_decider_of(self, scoring: Scoring) -> Bool {
  decider = scoring.odds(2 * @race.tie_at)
  (scoring.finish.lead == 1 or scoring.finish.tiebreak_at is not none)
    and decider.total_weight() > 0
    and @tie.odd == decider
    and @tie.even.total_weight() == 0
}

proof fn decider_is_covered(
  setup: Setup,
  scoring: Scoring,
  winner: Player,
  length: Parity,
  limit: Int,
) {
  require setup.is_start_of(scoring), setup.has_decider_of(scoring)
  claim setup.covers(scoring, winner, length, setup.race.tie_at, setup.race.tie_at, limit)

  tie = setup.race.tie_at
  won = Standing.won(winner, length)
  if 2 * tie < limit {
    rest = scoring.total(2 * tie + 1, limit)
    prove scoring.weight(won, tie + 1, tie, limit)
      == if winner == :a and length == :odd { rest } else { 0 }
    prove scoring.weight(won, tie, tie + 1, limit)
      == if winner == :b and length == :odd { rest } else { 0 }
  }
}

proof fn decider_is_exact(setup: Setup, scoring: Scoring, outcome: Outcome) {
  require setup.leads_to(scoring.from.0, scoring.from.1, outcome), setup.starts_by_tie(scoring)
  claim if setup.is_start_of(scoring) and setup.has_decider_of(scoring) { scoring.gives(outcome) }

  if setup.is_start_of(scoring) and setup.has_decider_of(scoring) {
    tie = setup.race.tie_at
    (a, b) = scoring.from
    total_stays_positive(setup, a + b)
    prove every many: Number { scoring.ends_but_for_one_in(many.value) } by {
      ends_from_tie(setup, scoring, Number { value: 2 * tie + 1 }, many.value)
    }

    prove every limit: Number {
      every winner: Player {
        every length: Parity { scoring.is_within(outcome, winner, length, limit.value) }
      }
    } by {
      decider_is_covered(setup, scoring, winner, length, limit.value)
      covers_earlier(setup, scoring, winner, length, a, b, limit.value)
    }
  }
}

proof fn ends_from_tie(setup: Setup, scoring: Scoring, limit: Number, many: Int) {
  require setup.is_start_of(scoring),
    setup.starts_by_tie(scoring),
    2 * setup.race.tie_at <= limit.value
  require is_rarely_open(scoring, setup.race.tie_at, setup.race.tie_at, limit.value, many)
  claim scoring.ends_but_for_one_in(many)

  rarely_open_earlier(setup, scoring, scoring.from.0, scoring.from.1, limit.value, many)
}
