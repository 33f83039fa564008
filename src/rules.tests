fn set_of(target: Count, tie_at: Size, decider: Decider) -> SetRules {
  SetRules { games: Race { target, tie_at }, decider }
}

test "each form of a set's rules is read" {
  expect parse_set("6/tb7") == set_of(6, 6, :tiebreak(7))
  expect parse_set("6/tb10@12") == set_of(6, 12, :tiebreak(10))
  expect parse_set("4/tb5@3") == set_of(4, 3, :tiebreak(5))
  expect parse_set("6/adv") == set_of(6, 5, :advantage)
  expect parse_set("6/game") == set_of(6, 5, :deciding_game)
  expect parse_set("tb10") == set_of(1, 0, :tiebreak(10))
}

test "rules that make no sense are refused" {
  expect parse_set(each("", "6", "6/", "/tb7", "tb", "6/tb", "6/tb7@", "adv", "6/7")) is none
  expect parse_set(each("0/tb7", "6/tb0", "tb0", "-6/adv", "6/tb7@-1", "6/tb7@4")) is none
  expect parse_set(each("6/adv@6", "tb10@0", "6/tb7@6@6", "6/tb7/tb7", "99999999999999999999/adv"))
    is none
}

test "a set's rules read back as they're printed" (target: Count, ending: Str) {
  if parse_set("{target}/{each("adv", "game", "tb7", ending)}") is some(rules) {
    expect parse_set("{rules}") == rules
  }
}
