import ./helpers { every_text, rules_of }
import ./model/arguments { called_points, set_argument, written_sets }
import ./model/generators { SmallEnding, SmallFormat, every_card }
import ./race { Count }
import ./rules { GameRules, Lead }

fn rules_with_game(
  target: Count,
  lead: Lead,
  set: Str = "6/tb4",
  final_set: Str = "6/adv",
) -> Rules {
  Rules { ..rules_of(3, set, final_set), game: GameRules { target, lead } }
}

// Returns the score as the report would have it, or else the mistake.
fn echo(sets_text: Str, points_text: Str, rules: Rules = rules_with_game(4, 2)) -> Text {
  describe(
    read_board(rules, sets_text, points_text) catch mistake { return mistake.message },
    rules,
  )
}

test "a score is written back with its current set" {
  expect echo("6-4,2-3", "30-40") == "6-4 2-3, 30-40 in points"
  expect echo("6-4", "40-AD") == "6-4 0-0, 40-AD in points"
  expect echo("06-6", "015-15") == "6-6, 15-15 in points"
  expect echo("0-0", "4-3", rules_with_game(5, 1)) == "0-0, 4-3 in points"
}

test "a tie can be deeper than 64 bits hold" {
  deep = "18446744073709551616-18446744073709551615"
  expect echo("6-6", deep) == "6-6, {deep} in points"
  expect echo("6-0,0-6,{deep}", "0-0") == "6-0 0-6 {deep}, 0-0 in points"
}

test "each call has its count" {
  calls_in_order = ["0-15", "15-30", "30-40", "40-AD"]
  for a, call in calls_in_order {
    expect read_board(rules_with_game(4, 2), "0-0", call).points == Score.of(a, a + 1)
  }

  expect read_board(rules_with_game(4, 2), "0-0", "AD-40").points == Score.of(4, 3)
}

test "a game to 4 points takes no short text but its calls" {
  lead = each(1, 2)
  var valid = ["0", "15", "30", "40"].flat_map(a => ["0", "15", "30", "40"].map(b => "{a}-{b}"))
  if lead == 2 { valid += ["AD-40", "40-AD"] }
  for text in every_text(["0", "15", "30", "40", "AD", "ad", "3", "-", " "], 4) {
    answer = echo("0-0", text, rules_with_game(4, lead))
    if valid.has(text) {
      expect answer == "0-0, {text} in points"
    } else {
      expect answer.starts_with("--points: this game takes the calls")
    }
  }
}

test "a mistake in the sets is quoted" {
  bad = each("", "6", "6-", "-4", "6-4-1", "6:4", " 2-3", "+1-0", "7-6(5)")
  expect echo("6-4,{bad}", "0-0")
    == "--score: \"{bad}\" isn't a set's games. Write the sets like 6-4,2-3"
}

test "sets that can't be played are explained" {
  expect echo("6-4,8-6", "0-0") == `--score: set 2 can't reach "8-6" under 6/tb4@6`
  expect echo("6-4,4-6,9-6", "0-0") == `--score: set 3 can't reach "9-6" under 6/adv`
  expect echo("5-4,1-0", "0-0")
    == `--score: set 1 isn't finished at "5-4", so it has to be the last`
  expect echo("4-6,5-7", "0-0") == `--score: the match is already won with "5-7" in set 2`
  expect echo("4-6,5-7,1-0", "0-0")
    == `--score: the match is already won with "5-7" in set 2, so "1-0" can't follow`
}

test "a mistake in the points is quoted" {
  expect echo("0-0", "2-1")
    == `--points: this game takes the calls 0, 15, 30 and 40, as in 30-40, or else AD-40 or 40-AD, and not "2-1"`
  expect echo("0-0", "AD-40", rules_with_game(4, 1))
    == `--points: this game takes the calls 0, 15, 30 and 40, as in 30-40, and not "AD-40"`
  expect echo("6-6", "AD-40")
    == `--points: this tiebreak takes plain counts, such as 2-1, and not "AD-40"`
  expect echo("6-6", "30-15") == `--points: the tiebreak is already over at "30-15"`
  expect echo("0-0", "3-2", rules_with_game(3, 1)) == `--points: the game is already over at "3-2"`
}

test "a score is accepted just when the model can come to it" {
  endings: List<SmallEnding> = [:tiebreak(0, 3), :tiebreak(1, 1), :advantage, :deciding_game]
  set = (2, each(endings))
  final_set = (1, each(endings))
  format = SmallFormat { game: (2, each(1, 2)), set, final_set, best_of: 3 }.format()
  rules =
    rules_with_game(2, format.game_lead, set_argument(format.set), set_argument(format.final_set))

  var reached = Set<(Text, Text)>()
  for card in every_card(format, 4) {
    sets = written_sets(card).join(",")
    points = called_points(format, card.board)
    reached.add((sets, points))
    reached.add((sets.trim_suffix(",0-0"), points))  // A new set's 0-0 can be left out.
  }

  // A list of sets is only tried with more after it if it's accepted, or is short.
  scores = List.filled_by(25, at => "{at / 5}-{at % 5}")
  var waiting = copy scores
  while waiting.pop() is some(sets) {
    is_reached = reached.has((sets, "0-0"))
    for points in if is_reached { scores[..] } else { scores[..1] } {
      is_accepted = {
        _ = read_board(rules, sets, points)
        true
      } catch _ {
        false
      }

      expect (sets, points, is_accepted) == (sets, points, reached.has((sets, points)))
    }

    if is_reached or not sets.has(',') { waiting += scores.map(next => "{sets},{next}") }
  }
}
