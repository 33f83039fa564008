// Lemmas that compare fractions of whole numbers.
import ../scoring { is_at_most }

// If two fractions are each at most another, so is their average at odds of `a` to `b`.
pub proof fn averages_keep_order(
  a: Int,
  b: Int,
  x: (Int, Int),
  whole: Int,
  y: (Int, Int),
  other_whole: Int,
) {
  require a >= 0, b >= 0
  require is_at_most(x.0, whole, y.0, other_whole), is_at_most(x.1, whole, y.1, other_whole)
  claim is_at_most(a * x.0 + b * x.1, (a + b) * whole, a * y.0 + b * y.1, (a + b) * other_whole)
}

pub proof fn average_keeps_bound(a: Int, b: Int, x: (Int, Int), whole: Int, many: Int) {
  require a >= 0, b >= 0
  require is_at_most(x.0, whole, 1, many), is_at_most(x.1, whole, 1, many)
  claim is_at_most(a * x.0 + b * x.1, (a + b) * whole, 1, many)
}

// A pair of contests gives a result `wins` shares, settles the tie in `sweeps` and brings it back
// in `splits`. If the result has at most `wins / sweeps` after the pair, it does before it.
pub proof fn pair_keeps_bound(wins: Int, sweeps: Int, splits: Int, part: Int, whole: Int) {
  require splits >= 0, is_at_most(part, whole, wins, sweeps)
  claim is_at_most(wins * whole + splits * part, (sweeps + splits) * whole, wins, sweeps)
}

// If a pair leaves less than all of its `total`, it takes `total / n` down to `total / (n + 1)`.
pub proof fn pair_shrinks_bound(total: Int, splits: Int, part: Int, whole: Int, n: Int) {
  require 0 <= splits < total <= n, part >= 0, is_at_most(part, whole, total, n)
  claim is_at_most(splits * part, total * whole, total, n + 1)
}

pub proof fn bound_cancels(part: Int, whole: Int, total: Int, many: Int, n: Int) {
  require total > 0, part >= 0, total * many <= n, is_at_most(part, whole, total, n)
  claim is_at_most(part, whole, 1, many)
}

pub proof fn scaled_bound(part: Int, whole: Int, other_part: Int, other_whole: Int, factor: Int) {
  require factor >= 0, is_at_most(part, whole, other_part, other_whole)
  claim is_at_most(part, whole, other_part * factor, other_whole * factor)
}
