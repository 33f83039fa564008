// Lemmas about the scores that play can reach.
part of board

// Taking a contest from the leader never ends play, so a score that isn't over leads back to 0-0.
// But if a lead of one is enough, nobody passes the target to be level again.
proof fn reaches_what_is_open(finish: Finish, a: Int, b: Int) {
  require finish.target >= 1, 1 <= finish.lead <= 2
  claim finish.can_be_open_at((a, b))
    == (min(a, b) >= 0
      and not finish.is_over(a, b)
      and (finish.lead == 2 or max(a, b) < finish.target))
  decreases a + b

  if min(a, b) >= 0 and a + b > 0 {
    reaches_what_is_open(finish, a - 1, b)
    reaches_what_is_open(finish, a, b - 1)
  }
}
