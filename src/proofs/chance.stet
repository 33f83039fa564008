// Lemmas about rounding.
part of chance

// Two parts of a whole are rounded by equal and opposite amounts, if the steps are even in number.
proof fn halves_cancel(count: Int, rest: Int, part: Int, other_part: Int, whole: Int, steps: Int) {
  require part + other_part == whole, whole > 0, steps % 2 == 0
  require is_nearest(count, steps, part, whole)
  require is_nearest(rest, steps, other_part, whole)
  claim count + rest == steps
}
