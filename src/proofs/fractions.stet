// Lemmas that compare fractions of whole numbers.
import ../scoring { is_at_most }

pub proof fn wholes_are_equal(whole: Int, other_whole: Int) {
  claim is_at_most(whole, whole, other_whole, other_whole)
}

pub proof fn nothing_is_least(whole: Int, other_part: Int, other_whole: Int) {
  require whole >= 0, other_part >= 0
  claim is_at_most(0, whole, other_part, other_whole)
}

// If two fractions are each at most another, so is their average at odds of `a` to `b`.
pub proof fn averages_keep_order(
  a: Int,
  b: Int,
  x: (Int, Int),
  whole: Int,
  y: (Int, Int),
  other_whole: Int,
) {
  require a >= 0, b >= 0
  require is_at_most(x.0, whole, y.0, other_whole), is_at_most(x.1, whole, y.1, other_whole)
  claim is_at_most(a * x.0 + b * x.1, (a + b) * whole, a * y.0 + b * y.1, (a + b) * other_whole)

  mul_monotonic(x.0 * other_whole, y.0 * whole, a * (a + b))
  mul_monotonic(x.1 * other_whole, y.1 * whole, b * (a + b))
}

pub proof fn average_keeps_bound(a: Int, b: Int, x: (Int, Int), whole: Int, many: Int) {
  require a >= 0, b >= 0
  require is_at_most(x.0, whole, 1, many), is_at_most(x.1, whole, 1, many)
  claim is_at_most(a * x.0 + b * x.1, (a + b) * whole, 1, many)

  mul_monotonic(x.0 * many, whole, a)
  mul_monotonic(x.1 * many, whole, b)
}

pub proof fn scaling_changes_nothing(part: Int, whole: Int, factor: Int) {
  claim is_at_most(part * factor, whole * factor, part, whole)
}
