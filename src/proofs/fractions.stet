// Lemmas that compare fractions of whole numbers.
import ../scoring { is_at_most }

pub proof fn wholes_are_equal(whole: Int, other_whole: Int) {
  claim is_at_most(whole, whole, other_whole, other_whole)
}

pub proof fn nothing_is_least(whole: Int, other_part: Int, other_whole: Int) {
  require whole >= 0, other_part >= 0
  claim is_at_most(0, whole, other_part, other_whole)
}

// If two fractions are each at most another, so is their average at odds of `a` to `b`.
pub proof fn averages_keep_order(
  a: Int,
  b: Int,
  x: (Int, Int),
  whole: Int,
  y: (Int, Int),
  other_whole: Int,
) {
  require a >= 0, b >= 0
  require is_at_most(x.0, whole, y.0, other_whole), is_at_most(x.1, whole, y.1, other_whole)
  claim is_at_most(a * x.0 + b * x.1, (a + b) * whole, a * y.0 + b * y.1, (a + b) * other_whole)

  mul_monotonic(x.0 * other_whole, y.0 * whole, a * (a + b))
  mul_monotonic(x.1 * other_whole, y.1 * whole, b * (a + b))
}

pub proof fn average_keeps_bound(a: Int, b: Int, x: (Int, Int), whole: Int, many: Int) {
  require a >= 0, b >= 0
  require is_at_most(x.0, whole, 1, many), is_at_most(x.1, whole, 1, many)
  claim is_at_most(a * x.0 + b * x.1, (a + b) * whole, 1, many)

  mul_monotonic(x.0 * many, whole, a)
  mul_monotonic(x.1 * many, whole, b)
}

pub proof fn scaling_changes_nothing(part: Int, whole: Int, factor: Int) {
  claim is_at_most(part * factor, whole * factor, part, whole)
}

// A pair of contests gives a result `wins` shares, settles the tie in `sweeps` and brings it back
// in `splits`. If the result has at most `wins / sweeps` after the pair, it does before it.
pub proof fn pair_keeps_bound(wins: Int, sweeps: Int, splits: Int, part: Int, whole: Int) {
  require splits >= 0, is_at_most(part, whole, wins, sweeps)
  claim is_at_most(wins * whole + splits * part, (sweeps + splits) * whole, wins, sweeps)

  mul_monotonic(part * sweeps, wins * whole, splits)
}

// If a pair leaves less than all of its `total`, it takes `total / n` down to `total / (n + 1)`.
pub proof fn pair_shrinks_bound(total: Int, splits: Int, part: Int, whole: Int, n: Int) {
  require 0 <= splits < total <= n, part >= 0, is_at_most(part, whole, total, n)
  claim is_at_most(splits * part, total * whole, total, n + 1)

  mul_monotonic(splits, total - 1, n + 1)
  mul_monotonic(splits * (n + 1), total * n, part)
  mul_monotonic(part * n, total * whole, total)
}

pub proof fn bound_cancels(part: Int, whole: Int, total: Int, many: Int, n: Int) {
  require total > 0, part >= 0, total * many <= n, is_at_most(part, whole, total, n)
  claim is_at_most(part, whole, 1, many)

  mul_monotonic(total * many, n, part)
  if part * many > whole { mul_monotonic(whole + 1, part * many, total) }
}

pub proof fn scaled_bound(part: Int, whole: Int, other_part: Int, other_whole: Int, factor: Int) {
  require factor >= 0, is_at_most(part, whole, other_part, other_whole)
  claim is_at_most(part, whole, other_part * factor, other_whole * factor)

  mul_monotonic(part * other_whole, other_part * whole, factor)
}
