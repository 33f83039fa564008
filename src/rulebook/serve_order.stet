// Who serves. `umpires_server`, in serving.stet, keeps each order one point or game at a time.
part of rulebook

pub spec fn games_in(sets: [Score]) -> Int { sets.sum(games => games.a.value() + games.b.value()) }

// The server alternates by game from the start of the match, and a tiebreak counts as one game.
pub spec fn current_opener(board: Board, first_server: Player) -> Player {
  Rotation.alternate.umpires_server(first_server, games_in(board.finished))
}

// So the same player opens the next set after an even number of games, and otherwise the other
// does.
pub spec fn opener_after(opener: Player, length: Parity) -> Player {
  if length == :even { opener } else { opener.other() }
}

// Whoever would have served the next game serves first in the tiebreak.
pub spec fn tiebreak_server(rules: SetRules, opener: Player) -> Player {
  Rotation.alternate.umpires_server(opener, 2 * rules.race.tie_at)
}

pub spec fn next_server(rules: Rules, board: Board, first_server: Player) -> Player {
  games = games_in(board.finished) + board.games.a.value() + board.games.b.value()
  starter = Rotation.alternate.umpires_server(first_server, games)
  if tiebreak_target(rules, board) is none { return starter }
  Rotation.tiebreak.umpires_server(starter, board.points.a.value() + board.points.b.value())
}
