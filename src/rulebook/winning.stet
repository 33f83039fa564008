// What wins a game, a tiebreak, a set and a match, and how a point changes the score.
part of rulebook

spec fn game_finish(rules: GameRules) -> Finish {
  Finish { target: rules.target, lead: rules.lead }
}

// A tiebreak takes a lead of two, whatever a game does.
spec fn tiebreak_finish(target: Int) -> Finish { Finish { target, lead: 2 } }

// So does a set, unless one game or a tiebreak decides its tie.
pub spec fn set_finish(rules: SetRules) -> Finish {
  Finish {
    target: rules.race.target,
    lead: if rules.decider is :deciding_game { 1 } else { 2 },
    tiebreak_at: if rules.decider is :tiebreak(_) { rules.race.tie_at } else { none },
  }
}

// A match goes to whoever has won more than half of the sets that could be played.
spec fn wins_match(rules: Rules, sets: Int) -> Bool { 2 * sets > rules.best_of }

// The final set is the last one that could be played.
pub spec fn set_after(rules: Rules, earlier: Int) -> SetRules {
  if earlier == rules.best_of - 1 { rules.final_set } else { rules.set }
}

// The target of the tiebreak that's being played, if one is.
pub spec fn tiebreak_target(rules: Rules, board: Board) -> Int? {
  set = set_after(rules, board.finished.size)
  :tiebreak(target) = set.decider else return none
  if board.games.value() == (set.race.tie_at, set.race.tie_at) { target } else { none }
}

// The finish of the game or the tiebreak that's being played.
pub spec fn current_game_finish(rules: Rules, board: Board) -> Finish {
  if tiebreak_target(rules, board) is some(target) { return tiebreak_finish(target) }
  game_finish(rules.game)
}

pub spec fn sets_won(sets: [Score], player: Player) -> Int {
  if player == :a {
    sets.count(games => games.a.value() > games.b.value())
  } else {
    sets.count(games => games.b.value() > games.a.value())
  }
}

pub spec fn plus_one(score: (Int, Int), winner: Player) -> (Int, Int) {
  (a, b) = score
  if winner == :a { (a + 1, b) } else { (a, b + 1) }
}

// The score in sets once this player has won the current one.
pub spec fn sets_after(board: Board, winner: Player) -> (Int, Int) {
  plus_one((sets_won(board.finished, :a), sets_won(board.finished, :b)), winner)
}

// Whether this is where the match stands once `winner` has won the next point. It's none if that
// point wins them the match.
pub spec fn is_after_point(rules: Rules, board: Board, winner: Player, after: Board?) -> Bool {
  points = plus_one(board.points.value(), winner)
  games = plus_one(board.games.value(), winner)
  ends_game = current_game_finish(rules, board).is_over(points.0, points.1)
  ends_set =
    ends_game and set_finish(set_after(rules, board.finished.size)).is_over(games.0, games.1)
  ends_match = ends_set and wins_match(rules, sets_won(board.finished, winner) + 1)
  next = after else return ends_match
  played = board.finished.size
  if ends_set {
    not ends_match
      and next.finished.size == played + 1
      and next.finished[..played] == board.finished
      and next.finished[played].value() == games
      and next.games.value() == (0, 0)
      and next.points.value() == (0, 0)
  } else {
    next.finished == board.finished
      and next.games.value() == (if ends_game { games } else { board.games.value() })
      and next.points.value() == (if ends_game { (0, 0) } else { points })
  }
}
