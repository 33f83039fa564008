import ./helpers { every_text }

fn expected_set(target: Count, tie_at: Size, decider: Decider) -> SetRules {
  SetRules { race: Race { target, tie_at }, decider }
}

test "each form of a set's rules is read" {
  expect parse_set("6/tb7") == expected_set(6, 6, :tiebreak(7))
  expect parse_set("6/tb10@12") == expected_set(6, 12, :tiebreak(10))
  expect parse_set("4/tb5@3") == expected_set(4, 3, :tiebreak(5))
  expect parse_set("6/adv") == expected_set(6, 5, :advantage)
  expect parse_set("6/game") == expected_set(6, 5, :deciding_game)
  expect parse_set("tb10") == expected_set(1, 0, :tiebreak(10))
}

test "rules that make no sense are refused" {
  expect parse_set(each("", "6", "6/", "/tb7", "tb", "6/tb", "6/tb7@", "adv", "6/7")) is none
  expect parse_set(each("0/tb7", "6/tb0", "tb0", "-6/adv", "6/tb7@-1", "6/tb7@4")) is none
  expect parse_set(each("6/adv@6", "tb10@0", "6/tb7@6@6", "6/tb7/tb7", "99999999999999999999/adv"))
    is none
}

test "a set's rules read back as they're printed" (target: Count, ending: Str) {
  if parse_set("{target}/{each("adv", "game", "tb7", ending)}") is some(rules) {
    expect parse_set("{rules}") == rules
  }
}

// Lists every way to write a set's rules with these numbers, by the forms in README.md.
fn spellings(numbers: [Size]) -> Map<Text, SetRules> {
  var found = Map<Text, SetRules>()
  counts = numbers.filter_map(number => Count.of(number))
  for target in counts {
    found["tb{target}"] = expected_set(1, 0, :tiebreak(target))
    found["{target}/adv"] = expected_set(target, target - 1, :advantage)
    found["{target}/game"] = expected_set(target, target - 1, :deciding_game)
    for tiebreak_target in counts {
      found["{target}/tb{tiebreak_target}"] =
        expected_set(target, target, :tiebreak(tiebreak_target))
      for at in numbers.filter(at => at >= target - 1) {
        found["{target}/tb{tiebreak_target}@{at}"] =
          expected_set(target, at, :tiebreak(tiebreak_target))
      }
    }
  }

  found
}

test "no short text is taken for a set's rules, unless it has one of their forms" {
  valid = spellings([0, 1, 3])
  for text in every_text(["#", "/", "tb", "@", "adv", "game", "-"], 6) {
    if text.contains("##") { continue }  // Each # stands for a whole number.
    for filled in with_numbers(text) {
      expect (filled, parse_set(filled)) == (filled, valid.get(filled).map(rules => copy rules))
    }
  }
}

fn with_numbers(text: Str) -> List<Text> {
  (before, some(after)) = text.cut('#') else return [text]
  with_numbers(after).flat_map(rest => [0, 1, 3].map(number => "{before}{number}{rest}"))
}
