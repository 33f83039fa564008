// A slow model, written from the spec's words, that shares no arithmetic with the program. It
// scores a match point by point as an umpire would, and finds the chances by sweeping over every
// score that can come up, in floats, until they settle.

pub type Ending = tiebreak(at: Int, points: Int) | advantage | deciding_game
pub data SetFormat { games: Int, ending: Ending }

pub data Format {
  game_points: Int,
  game_lead: Int,
  set: SetFormat,
  final_set: SetFormat,
  best_of: Int,
}

// Each pair has A's number and then B's, and the players are 0 and 1.
data Board {
  sets: [Int; 2] = [0, 0],
  games: [Int; 2] = [0, 0],
  points: [Int; 2] = [0, 0],
  server: Int,
  first_server_of_game: Int,
}

fn Format.set_at(self, board: Board) -> SetFormat {
  if board.sets.sum() == @best_of - 1 { @final_set } else { @set }
}

// Returns the target of the tiebreak that's being played, if one is.
fn Format.tiebreak_at(self, board: Board) -> Int? {
  if @set_at(board).ending is :tiebreak(at, points) and board.games == [at, at] {
    points
  } else {
    none
  }
}

fn has_won(score: [Int; 2], player: Int, target: Int, lead: Int) -> Bool {
  score[player] >= target and score[player] - score[1 - player] >= lead
}

// Takes two off each side of a long tie, so that there are only so many scores.
fn wind_back(edit score: [Int; 2], target: Int) {
  if score == [target + 2, target + 2] { score = [target, target] }
}

fn Format.after_point(self, before: Board, winner: Int) -> Board {
  set = @set_at(before)
  tiebreak = @tiebreak_at(before)
  target = tiebreak else @game_points
  var board = before
  board.points[winner] += 1
  if not has_won(board.points, winner, target, if tiebreak is none { @game_lead } else { 2 }) {
    if tiebreak is not none and board.points.sum() % 2 == 1 { board.server = 1 - board.server }
    wind_back(edit board.points, target)
    return board
  }

  board.points = [0, 0]
  board.games[winner] += 1
  board.server = 1 - board.first_server_of_game
  board.first_server_of_game = board.server
  lead = if set.ending is :deciding_game { 1 } else { 2 }
  if tiebreak is not none or has_won(board.games, winner, set.games, lead) {
    board.games = [0, 0]
    board.sets[winner] += 1
  } else if set.ending is :advantage {
    wind_back(edit board.games, set.games)
  }

  board
}

// A score, and each score that the next point can lead to, by its place in the list.
data Score { board: Board, next: List<(Int, F64)> = [], wins: [F64; 2] = [0.0, 0.0] }

// Lists every score that has some chance of coming up.
fn reachable_scores(format: Format, on_serve: [F64; 2], first: Int) -> List<Score> {
  start = Board { server: first, first_server_of_game: first }
  var scores: List<Score> = [Score { board: start }], places = Map.of_pairs([(start, 0)]), at = 0
  while at < scores.size {
    board = copy scores[at].board
    if board.sets.find_where(sets => 2 * sets > format.best_of) is some(champion) {
      scores[at].wins[champion] = 1.0
    } else {
      held = on_serve[board.server]
      for (winner, chance) in [(board.server, held), (1 - board.server, 1.0 - held)] {
        if chance == 0.0 { continue }
        after = format.after_point(board, winner)
        place = copy places.get_or_insert(after, scores.size)
        if place == scores.size { scores.push(Score { board: after }) }
        scores[at].next.push((place, chance))
      }
    }

    at += 1
  }

  scores
}

pub type Verdict = wins(a: F64, b: F64) | stuck(set_number: Int, games: [Int; 2], in_tiebreak: Bool)

pub fn verdict(format: Format, on_serve: [F64; 2], first: Int) -> Verdict {
  var scores = reachable_scores(format, on_serve, first), has_moved = true
  while has_moved {
    has_moved = false
    for at in reverse 0..scores.size {
      if scores[at].next.is_empty() { continue }
      for player in 0..2 {
        wins = scores[at].next.sum(((place, chance)) => chance * scores[place].wins[player])
        if wins > scores[at].wins[player] * (1.0 + 1e-13) { has_moved = true }
        scores[at].wins[player] = wins
      }
    }
  }

  // Play is stuck at a score from which nobody can win. The last to be found is in the loop itself.
  if scores.last_where(score => score.wins == [0.0, 0.0]) is some(score) {
    board = score.board
    return :stuck(board.sets.sum() + 1, board.games, format.tiebreak_at(board) is not none)
  }

  :wins(scores[0].wins[0], scores[0].wins[1])
}
