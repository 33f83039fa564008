import ./helpers { board_of, point_odds_of, rules_of, stuck_at }

test "it takes both players to make a deadlock" {
  expect Deadlock.of(point_odds_of("1", "1")) == :server_always_wins
  expect Deadlock.of(point_odds_of("0", "0")) == :server_always_loses

  (a, b) = each(("1", "0"), ("0", "1"), ("1", "0.999"), ("0.001", "0"), ("0.5", "0.5"))
  expect Deadlock.of(point_odds_of(a, b)) is none
}

// A opens the set, and every server holds.
fn held_set(set: Str, games: (Size, Size), points: (Size, Size) = (0, 0)) -> (Player, Parity) {
  rules = rules_of(3, set, set)
  held = point_odds_of("1", "1")
  finish_set(held, held, rules, board_of(rules, [(0, 6), games], points), :a)
}

test "a player who's a break up wins the set" {
  set = each("6/tb7", "6/adv", "6/game")
  expect held_set(set, (5, 3)) == (:a, :odd)
  expect held_set(set, (0, 1)) == (:b, :even)
  expect held_set(set, (4, 5), (3, 0)) == (:b, :even)
}

test "a set that's on serve comes to its tie" {
  expect held_set("6/game", (1, 0)) == (:a, :odd)
  expect held_set("6/tb7", (1, 0), (0, 3)) fails Stuck(stuck) and stuck == stuck_at(2, 6, 6)
  expect held_set("6/adv", (1, 0)) fails Stuck(stuck) and stuck == stuck_at(2, 5)
}

test "the deuce that's named is the one that play is at, or comes to next" {
  expect held_set("6/adv", (8, 8), (2, 0)) fails Stuck(stuck) and stuck == stuck_at(2, 8)
  expect held_set("6/adv", (9, 8)) fails Stuck(stuck) and stuck == stuck_at(2, 9)
  expect held_set("6/tb7", (6, 6), (9, 8)) fails Stuck(stuck) and stuck == stuck_at(2, 6, 9)
  expect held_set("6/tb7", (6, 6), (8, 9)) == (:b, :odd)
}

test "a match only gets stuck in a set that it reaches" {
  held = point_odds_of("1", "1")
  usual = rules_of(5, "6/tb7", "6/tb7")
  expect finish_match(held, usual, 1, 3, :a) == :b
  expect finish_match(held, usual, 2, 0, :a) fails Stuck(stuck) and stuck == stuck_at(3, 6, 6)

  endless_final = rules_of(5, "6/game", "6/adv")
  expect finish_match(held, endless_final, 1, 0, :a) == :a
  expect finish_match(held, endless_final, 1, 0, :b) fails Stuck(stuck) and stuck == stuck_at(5, 5)
  expect finish_match(held, rules_of(5, "6/tb7", "6/game"), 2, 2, :b) == :b
  expect finish_match(point_odds_of("0", "0"), rules_of(5, "6/game", "6/game"), 1, 0, :a) == :a
}
