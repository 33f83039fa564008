// Lemmas that putting a set's outcome over a larger total keeps it exact.
part of matches

spec fn is_multiple(scaled: Outcome, outcome: Outcome, factor: Int) -> Bool {
  factor > 0
    and scaled.weight(:a, :even) == outcome.weight(:a, :even) * factor
    and scaled.weight(:a, :odd) == outcome.weight(:a, :odd) * factor
    and scaled.weight(:b, :even) == outcome.weight(:b, :even) * factor
    and scaled.weight(:b, :odd) == outcome.weight(:b, :odd) * factor
}

proof fn scaled_is_exact(scoring: Scoring, outcome: Outcome, scaled: Outcome, factor: Int) {
  require scoring.gives(outcome), is_multiple(scaled, outcome, factor)
  claim scoring.gives(scaled)

  prove every limit: Number {
    every winner: Player {
      every length: Parity { scoring.is_within(scaled, winner, length, limit.value) }
    }
  } by {
    fractions.scaled_bound(
      scoring.weight(:won(winner, length), scoring.from.0, scoring.from.1, limit.value),
      scoring.total(scoring.from.0 + scoring.from.1, limit.value),
      outcome.weight(winner, length),
      outcome.total_weight(),
      factor,
    )
  }
}

proof fn scaled_set_is_exact(
  point_odds: ByServer,
  game_odds: ByServer,
  rules: SetRules,
  opener: Player,
  outcome: Outcome,
  scaled: Outcome,
  factor: Int,
) {
  claim if rulebook.is_set(point_odds, game_odds, rules, opener, outcome, (0, 0))
      and is_multiple(scaled, outcome, factor) {
    rulebook.is_set(point_odds, game_odds, rules, opener, scaled, (0, 0))
  }

  if is_multiple(scaled, outcome, factor) {
    prove every scoring: Scoring {
      if scoring.gives(outcome) { scoring.gives(scaled) }
    } by {
      scaled_is_exact(scoring, outcome, scaled, factor)
    }
  }
}
