// How a live score is written, on the command line and in the report.
import ./board { BadSet, Board }
import ./rulebook
import ./rules { Rules }
import ./score { Score }

// What's wrong with the score, in words that name its option.
pub data Mistake { message: Text }

// Reads --score and --points.
pub fn read_board(rules: Rules, sets_text: Str, points_text: Str) -> Board {
  claim if succeeds { rulebook.is_live(rules, result) }

  // The numbers that were read are checked as they are, and nothing else refuses them.
  claim before Board.of_sets(given, games) { given == rules and parse_sets returned games }
  claim before Board.with_points(board, given, counts) {
    given == rules and Board.of_sets returned board and parse_points returned some(counts)
  }

  claim if succeeds {
    any Board.with_points(_, _, _) returned found { found == result }
  }

  claim if fails {
    parse_sets failed _
      or Board.of_sets failed _
      or parse_points returned none
      or Board.with_points returned none
  }

  written = sets_text.split(',').list()
  games = parse_sets(written)
  board = Board.of_sets(rules, games) catch bad {
    fail Mistake { message: "--score: {explain(bad, rules, written)}" }
  }

  counts = parse_points(board, rules, points_text) else fail wrong_form(board, rules, points_text)
  board.with_points(rules, counts) else fail Mistake {
    message: "--points: the {contest_name(board, rules)} is already over at \"{points_text}\"",
  }
}

fn parse_sets(written: [Str]) -> List<Score> {
  var sets = List<Score>()
  for text in written {
    sets.push(score.parse(text) else fail Mistake {
      message: "--score: \"{text}\" isn't a set's games. Write the sets like 6-4,2-3",
    })
  }

  sets
}

fn explain(bad: BadSet, rules: Rules, written: [Str]) -> Text {
  set = "set {bad.at + 1}"
  games = "\"{written[bad.at]}\""
  match bad.fault {
    :out_of_reach => "{set} can't reach {games} under {rules.of_set(bad.at)}"
    :unfinished => "{set} isn't finished at {games}, so it has to be the last"
    :wins_match => {
      further = written.get(bad.at + 1).map(next => ", so \"{next}\" can't follow") else ""
      "the match is already won with {games} in {set}{further}"
    }
  }
}

pub fn contest_name(board: Board, rules: Rules) -> Text {
  if board.tiebreak(rules) is none { "game" } else { "tiebreak" }
}

fn uses_calls(board: Board, rules: Rules) -> Bool {
  rules.game.target == 4 and board.tiebreak(rules) is none
}

const calls: List<Text> = ["0", "15", "30", "40"]

// Lists every score of a game to 4 points, by its call. Each deuce is like the first.
fn called_scores(rules: Rules) -> List<(Text, Score)> {
  var found = List<(Text, Score)>()
  for a, a_call in calls {
    for b, b_call in calls { found.push(("{a_call}-{b_call}", Score.of(a, b))) }
  }

  if rules.game.lead == 2 {
    found += [("AD-40", Score.of(4, 3)), ("40-AD", Score.of(3, 4))]
  }

  found
}

fn parse_points(board: Board, rules: Rules, text: Str) -> Score? {
  if not uses_calls(board, rules) { return score.parse(text) }
  (try called_scores(rules).first_where(((call, _)) => call == text)).1
}

fn wrong_form(board: Board, rules: Rules, points_text: Str) -> Mistake {
  form = if not uses_calls(board, rules) {
    "plain counts, such as 2-1"
  } else if rules.game.lead == 2 {
    "the calls 0, 15, 30 and 40, as in 30-40, or else AD-40 or 40-AD"
  } else {
    "the calls 0, 15, 30 and 40, as in 30-40"
  }

  Mistake {
    message: "--points: this {contest_name(board, rules)} takes {form}, and not \"{points_text}\"",
  }
}

// Returns the score of a board that was read, such as "6-4 2-3, 30-40 in points".
pub fn describe(board: Board, rules: Rules) -> Text {
  sets = (board.finished + [board.games]).map(games => "{games}").join(" ")
  if not uses_calls(board, rules) { return "{sets}, {board.points} in points" }
  called = called_scores(rules).first_where(((_, points)) => points == board.points)
    else panic("these points were read from a call")
  "{sets}, {called.0} in points"
}
