// A slow model, written from the spec's words, that shares no arithmetic with the program. It
// scores a match point by point as an umpire would, writes an equation for every score that can
// come up, and solves them all by elimination.
import ./residues { Residue }

pub type Ending = tiebreak(at: Int, target: Int) | advantage | deciding_game
pub data SetFormat { target: Int, ending: Ending }

pub const tiebreak_lead = 2

pub fn SetFormat.lead(self) -> Int {
  if @ending is :deciding_game { 1 } else { 2 }
}

pub data Format {
  game_target: Int,
  game_lead: Int,
  set: SetFormat,
  final_set: SetFormat,
  best_of: Int,
}

// Each pair has A's number and then B's, and the players are 0 and 1.
pub data Board {
  sets: [Int; 2] = [0, 0],
  games: [Int; 2] = [0, 0],
  points: [Int; 2] = [0, 0],
  server: Int,
  first_server_of_game: Int,
}

fn Format.set_at(self, board: Board) -> SetFormat {
  if board.sets.sum() == @best_of - 1 { @final_set } else { @set }
}

// Returns the target of the tiebreak that's being played, if one is.
pub fn Format.tiebreak_at(self, board: Board) -> Int? {
  if @set_at(board).ending is :tiebreak(at, target) and board.games == [at, at] {
    target
  } else {
    none
  }
}

fn has_won(score: [Int; 2], player: Int, target: Int, lead: Int) -> Bool {
  score[player] >= target and score[player] - score[1 - player] >= lead
}

// Takes two off each side of a long tie, so that there are only so many scores.
fn wind_back(edit score: [Int; 2], floor: Int) {
  if score == [floor + 2, floor + 2] { score = [floor, floor] }
}

// No tie is wound back to less than its target, or than `floor`.
fn Format.after_point(self, before: Board, winner: Int, floor: Int) -> Board {
  set = @set_at(before)
  tiebreak = @tiebreak_at(before)
  target = tiebreak else @game_target
  var board = before
  board.points[winner] += 1
  lead = if tiebreak is none { @game_lead } else { tiebreak_lead }
  if not has_won(board.points, winner, target, lead) {
    if tiebreak is not none and board.points.sum() % 2 == 1 { board.server = 1 - board.server }
    wind_back(edit board.points, max(target, floor))
    return board
  }

  board.points = [0, 0]
  board.games[winner] += 1
  board.server = 1 - board.first_server_of_game
  board.first_server_of_game = board.server
  if tiebreak is not none or has_won(board.games, winner, set.target, set.lead()) {
    board.games = [0, 0]
    board.sets[winner] += 1
  } else if set.ending is :advantage {
    wind_back(edit board.games, max(set.target, floor))
  }

  board
}

// A match so far, with the games of each set that's finished.
pub data Card { finished: List<[Int; 2]> = [], board: Board }

// Returns the card after one more point, with no tie wound back, or none if that ends the match.
pub fn Format.marked(self, card: Card, winner: Int) -> Card? {
  board = @after_point(card.board, winner, card.board.highest())
  if board.sets == card.board.sets { return Card { ..card, board } }
  if 2 * board.sets[winner] > @best_of { return none }
  var games = card.board.games
  games[winner] += 1
  Card { finished: card.finished + [games], board }
}

pub fn Board.highest(self) -> Int { max(max(@games[0], @games[1]), max(@points[0], @points[1])) }

// Each player's chance of winning a point on serve, as a part and a whole.
pub type OnServe = [(Int, Int); 2]

// What a line of the report asks about play from some score. Its answer is a player.
pub type Question = wins_point | wins_game | wins_set | opens_next_set | wins_match

// Returns the answer, if play has gone far enough from `start` to give one.
fn Format.answer(self, question: Question, start: Board, board: Board) -> Int? {
  set_winner = [0, 1].find_where(player => board.sets[player] > start.sets[player])
  game_winner =
    set_winner else [0, 1].find_where(player => board.games[player] > start.games[player])
  match question {
    :wins_point =>
      game_winner else [0, 1].find_where(player => board.points[player] > start.points[player])
    :wins_game => game_winner
    :wins_set => set_winner
    :opens_next_set => set_winner.map(_ => board.server)
    :wins_match => board.sets.find_where(sets => 2 * sets > @best_of)
  }
}

// A score, and the chance of each score that the next point can lead to, by its place in the list.
data Score { board: Board, next: Map<Int, Residue> = Map(), answer: Int? = none }

// Lists every score that has some chance of coming up before the question is answered.
fn Format.reachable_scores(
  self,
  on_serve: OnServe,
  question: Question,
  start: Board,
) -> List<Score> {
  var scores: List<Score> = [Score { board: start }], places = Map.of_pairs([(start, 0)]), at = 0
  while at < scores.size {
    board = copy scores[at].board
    scores[at].answer = @answer(question, start, board)
    if scores[at].answer is none {
      (held, whole) = on_serve[board.server]
      for (winner, part) in [(board.server, held), (1 - board.server, whole - held)] {
        if part == 0 { continue }
        after = @after_point(board, winner, start.highest())
        place = copy places.get_or_insert(after, scores.size)
        if place == scores.size { scores.push(Score { board: after }) }
        scores[at].next[place] = Residue.of(part).over(Residue.of(whole))
      }
    }

    at += 1
  }

  scores
}

pub fn start_of_set(server: Int, sets_each: Int = 0) -> Board {
  Board { sets: [sets_each, sets_each], server, first_server_of_game: server }
}

// A score's chance is `known`, plus a multiple of the chance of each score in `terms`.
data Equation { known: Residue, terms: Map<Int, Residue> }

// Returns the chance that the answer is A.
pub fn Format.chance(self, on_serve: OnServe, question: Question, start: Board) -> Residue {
  var equations = @reachable_scores(on_serve, question, start).map(score => Equation {
    known: Residue.of(if score.answer == 0 { 1 } else { 0 }),
    terms: score.next,
  })

  // Rewrite each equation so that it only has earlier scores. The first then has none.
  for at in reverse 0..equations.size {
    var row = copy equations[at]
    while row.terms.keys().max() is some(later) and later > at {
      share = row.terms.swap_remove(later) else panic("it's one of the keys")
      row.known = row.known.plus(share.times(equations[later].known))
      for place, chance in equations[later].terms {
        row.terms[place] = share.times(chance).plus(row.terms.get(place) else Residue.of(0))
      }
    }

    if row.terms.swap_remove(at) is some(comes_back) {
      leaves = Residue.of(1).minus(comes_back)
      row.known = row.known.over(leaves)
      for _, edit chance in row.terms { chance = chance.over(leaves) }
    }

    equations[at] = row
  }

  equations[0].known
}

// The first deuce that play is at or reaches, in games or in a tiebreak's points, of the set that
// never ends.
pub data Place { set_number: Int, games: [Int; 2], tiebreak_points: [Int; 2]? }

// Whether the score is level, and only the lead is still needed: if one were enough, the next would
// win.
fn is_deuce(score: [Int; 2], target: Int) -> Bool {
  score[0] == score[1] and has_won([score[0] + 1, score[1]], 0, target, 1)
}

// Returns where play gets stuck, if it can reach a score from which nobody can win.
pub fn Format.endless_place(self, on_serve: OnServe, start: Board) -> Place? {
  scores = @reachable_scores(on_serve, :wins_match, start)
  var can_end = scores.map(score => score.answer is not none), has_grown = true
  while has_grown {
    has_grown = false
    for at, score in reverse scores {
      if not can_end[at] and score.next.any((place, _) => can_end[place]) {
        can_end[at] = true
        has_grown = true
      }
    }
  }

  // The last to be found is in the loop itself.
  looping = scores[try can_end.find_last_where(can => not can)].board
  tiebreak = @tiebreak_at(looping)
  deuce = scores.map(score => score.board).first_where(board => {
    board.sets == looping.sets
      and if tiebreak is some(target) {
        board.games == looping.games and is_deuce(board.points, target)
      } else {
        is_deuce(board.games, @set_at(looping).target)
      }
  }) else panic("a loop begins at deuce")

  Place {
    set_number: deuce.sets.sum() + 1,
    games: deuce.games,
    tiebreak_points: tiebreak.map(_ => deuce.points),
  }
}
