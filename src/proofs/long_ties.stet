// Lemmas that a race to one can stand in for a tie of any length.
part of race

// Whether `long` is past the first deuce, and `short` is that score less an even number each.
spec fn is_wound_back(target: Int, long: (Int, Int), short: (Int, Int)) -> Bool {
  min(long.0, long.1) >= target - 1
    and min(short.0, short.1) >= 0
    and long.0 - short.0 == long.1 - short.1
    and long.0 >= short.0
    and (long.0 - short.0) % 2 == 0
}

spec fn stands_in(long: Scoring, short: Scoring) -> Bool {
  long.serving == short.serving
    and long.finish.lead == 2
    and short.finish.lead == 2
    and long.finish.tiebreak_at is none
    and short.finish.tiebreak_at is none
    and short.finish.target == 1
}

proof fn totals_repeat(long: Scoring, short: Scoring, laps: Int, played: Int, limit: Int) {
  require stands_in(long, short), laps >= 0, played >= 0
  claim long.odds(played + 4 * laps) == short.odds(played)
  claim long.total(played + 4 * laps, limit + 4 * laps) == short.total(played, limit)
  decreases limit - played

  if played < limit { totals_repeat(long, short, laps, played + 1, limit) }
}

proof fn weights_repeat(
  long: Scoring,
  short: Scoring,
  laps: Int,
  standing: Standing,
  a: Int,
  b: Int,
  limit: Int,
) {
  require stands_in(long, short),
    laps >= 0,
    min(a, b) >= 0,
    min(a, b) + 2 * laps >= long.finish.target - 1
  claim long.weight(standing, a + 2 * laps, b + 2 * laps, limit + 4 * laps)
    == short.weight(standing, a, b, limit)
  decreases limit - a - b

  totals_repeat(long, short, laps, a + b, limit)
  if a + b < limit {
    weights_repeat(long, short, laps, standing, a + 1, b, limit)
    weights_repeat(long, short, laps, standing, a, b + 1, limit)
  }
}

proof fn bounds_repeat(
  long: Scoring,
  short: Scoring,
  standing: Standing,
  limit: Int,
  part: Int,
  whole: Int,
) {
  require stands_in(long, short), is_wound_back(long.finish.target, long.from, short.from)
  claim long.has_at_most(standing, limit + 2 * (long.from.0 - short.from.0), part, whole)
    == short.has_at_most(standing, limit, part, whole)

  (a, b) = short.from
  laps = (long.from.0 - a) / 2
  totals_repeat(long, short, laps, a + b, limit)
  weights_repeat(long, short, laps, standing, a, b, limit)
}

proof fn wound_back_is_exact(long: Scoring, short: Scoring, outcome: Outcome) {
  spec applies = stands_in(long, short)
    and is_wound_back(long.finish.target, long.from, short.from)
    and short.gives(outcome)
  claim if applies { long.gives(outcome) }

  if applies {
    skipped = 2 * (long.from.0 - short.from.0)
    prove every many: Number { long.ends_but_for_one_in(many.value) } by {
      prove short.ends_but_for_one_in(many.value)
      prove every limit: Number {
        if short.has_at_most(:open, limit.value, 1, many.value) {
          long.ends_but_for_one_in(many.value)
        }
      } by {
        bounds_repeat(long, short, :open, limit.value, 1, many.value)
      }
    }

    prove every limit: Number {
      every winner: Player {
        every length: Parity { long.is_within(outcome, winner, length, limit.value) }
      }
    } by {
      earlier = Number { value: limit.value - skipped }
      bounds_repeat(
        long,
        short,
        :won(winner, length),
        earlier.value,
        outcome.weight(winner, length),
        outcome.total_weight(),
      )
    }
  }
}
