import ./helpers { board_of, rules_of, set_of }

// Has a row for each of A's games from 0, with a dot where the set is open and else any winner.
fn chart(rules: Str) -> Text {
  set = set_of(rules)
  List
    .filled_by(
      5,
      a => List
        .filled_by(5, b => {
          games = Score.of(a, b)
          if is_open_set(set, games) { "." } else { set_winner(set, games)?.label else "x" }
        })
        .join(""),
    )
    .join(" ")
}

test "the scores that each kind of set can reach" {
  expect chart("2/tb7") == "..Bxx ...Bx A..Bx xAAxx xxxxx"
  expect chart("2/tb7@1") == "..Bxx ..Bxx AAxxx xxxxx xxxxx"
  expect chart("2/game") == "..Bxx ..Bxx AAxxx xxxxx xxxxx"
  expect chart("2/adv") == "..Bxx ...Bx A...B xA... xxA.."
  expect chart("tb10") == ".Bxxx Axxxx xxxxx xxxxx xxxxx"
}

test "after a finished set, the next stands at 0-0" {
  rules = rules_of(3, "6/tb7", "6/tb7")
  expect board_of(rules, [(6, 4)]) == board_of(rules, [(6, 4), (0, 0)])
  expect board_of(rules, [(6, 4), (2, 3)])
    == Board { finished: [Score.of(6, 4)], games: Score.of(2, 3), points: love_all }
}

test "the first set that's at fault is named" {
  rules = rules_of(3, "6/tb7", "6/adv")
  expect board_of(rules, [(7, 4), (1, 0)]) fails BadSet { at: 0, fault: :out_of_reach }
  expect board_of(rules, [(6, 4), (6, 8)]) fails BadSet { at: 1, fault: :out_of_reach }
  expect board_of(rules, [(6, 5), (0, 0)]) fails BadSet { at: 0, fault: :unfinished }
  expect board_of(rules, [(6, 4), (7, 6)]) fails BadSet { at: 1, fault: :wins_match }
  expect board_of(rules, [(6, 4), (7, 6), (0, 0)]) fails BadSet { at: 1, fault: :wins_match }
  expect board_of(rules, [(6, 4), (6, 7), (6, 8)]) fails BadSet { at: 2, fault: :wins_match }
  expect board_of(rules, [(6, 4), (6, 7), (7, 6)]).games == Score.of(7, 6)
}

test "points are judged by the game or the tiebreak that's being played" {
  rules = rules_of(3, "6/tb7", "tb10", lead: 1)
  game = board_of(rules, [(6, 5)])
  expect game.with_points(rules, Score.of(3, 3)) is not none
  expect game.with_points(rules, Score.of(4, each(2, 3, 4))) is none

  tiebreak = board_of(rules, [(6, 6)])
  expect tiebreak.with_points(rules, Score.of(9, 8)) is not none
  expect tiebreak.with_points(rules, Score.of(7, 5)) is none
  expect board_of(rules, [(6, 0), (0, 6)]).with_points(rules, Score.of(9, 0)) is not none
}

test "the serve carries on through sets, games and a tiebreak's points" {
  rules = rules_of(3, "6/tb7", "6/tb7")
  expect board_of(rules, [(6, 4), (2, 3)]).server(rules, :a) == :b
  expect board_of(rules, [(7, 6)]).server(rules, :a) == :b

  tiebreak = board_of(rules, [(6, 7), (6, 6)])
  boards = List.filled_by(6, a => Board { ..tiebreak, points: Score.of(a, 0) })
  expect boards.map(board => board.server(rules, :a).label).join("") == "BAABBA"
  expect boards.map(board => board.first_server(rules, :a).label).join("") == "BAABBA"
}

test "a point can end a game, a tiebreak, a set or the match" {
  rules = rules_of(3, "6/tb7", "6/adv")
  break_point = board_of(rules, [(4, 6), (6, 5)], (2, 3))
  expect break_point.after_point(rules, :a) == board_of(rules, [(4, 6), (6, 5)], (3, 3))
  expect break_point.after_point(rules, :b) == board_of(rules, [(4, 6), (6, 6)])

  tiebreak = board_of(rules, [(4, 6), (6, 6)], (7, 6))
  expect tiebreak.after_point(rules, :a) == board_of(rules, [(4, 6), (7, 6)])
  expect tiebreak.after_point(rules, :b) == board_of(rules, [(4, 6), (6, 6)], (7, 7))

  final_tie = board_of(rules, [(4, 6), (7, 6), (6, 6)], (0, 3))
  expect final_tie.after_point(rules, :b) == board_of(rules, [(4, 6), (7, 6), (6, 7)])
  expect board_of(rules, [(4, 6), (7, 6), (6, 7)], (0, 3)).after_point(rules, :b) is none
}

test "one point can settle a set either way" {
  rules = rules_of(3, "4/game", "tb10", lead: 1)
  deciding_point = board_of(rules, [(4, 0), (3, 3)], (3, 3))
  expect deciding_point.after_point(rules, :a) is none
  expect deciding_point.after_point(rules, :b) == board_of(rules, [(4, 0), (3, 4)])
}
