// The odds of a match that's under way, from its next point up.
import big { Nat }
import ./board { Board }
import ./deadlock
import ./matches { Sets, next_opener }
import ./odds { Odds, Player, win_by_two }
import ./race { Outcome, Parity }
import ./rules { Rules, SetRules }
import ./score { Score }
import ./serving { ByServer }
import ./tennis

// `game` is for the current game or tiebreak.
pub data Forecast { point: Odds, game: Odds, set: Odds, whole_match: Odds }

fn sure_win(winner: Player) -> Odds { Odds.certain(winner, Nat.from_u64(1)) }

// Fails with Stuck if there's any chance of playing forever from this score.
pub fn forecast(points: ByServer, rules: Rules, board: Board, first_server: Player) -> Forecast {
  opener = board.opener(first_server)
  server = board.server(rules, first_server)
  games = ByServer {
    a: tennis.game(points, rules.game, :a),
    b: tennis.game(points, rules.game, :b),
  }

  point = points.get(server)
  if win_by_two(points.a, points.b) is none {
    (winner, length) = deadlock.finish_set(points, games, rules, board, opener)
    a = board.sets_won(:a) + if winner == :a { 1 } else { 0 }
    b = board.sets_won(:b) + if winner == :b { 1 } else { 0 }
    champion = deadlock.finish_match(games, rules, a, b, next_opener(opener, length))
    game = if board.tiebreak(rules) is none {
      tennis.game(points, rules.game, server, board.points)
    } else {
      sure_win(winner)
    }

    return Forecast { point, game, set: sure_win(winner), whole_match: sure_win(champion) }
  }

  game = if board.tiebreak(rules) is some(target) {
    tennis.tiebreak(points, target, opener, board.points) else panic("only a deadlock is endless")
  } else {
    tennis.game(points, rules.game, server, board.points)
  }

  set = Outcome.after(
    game,
    set_from(points, games, board.set(rules), opener, board.games.after(:a)),
    set_from(points, games, board.set(rules), opener, board.games.after(:b)),
  )

  whole_match = match_from(points, games, rules, board, opener, set)
  Forecast { point, game, set: set.odds(), whole_match }
}

// Returns a set's outcome from the end of a game, which may have finished it.
fn set_from(
  points: ByServer,
  games: ByServer,
  rules: SetRules,
  opener: Player,
  from: Score,
) -> Outcome {
  if board.set_winner(rules, from) is some(winner) {
    return Outcome.of(sure_win(winner), Parity.of(from.turn()))
  }

  tennis.set(points, games, rules, opener, from) else panic("only a deadlock is endless")
}

// Returns the odds of the match, given the current set's outcome.
fn match_from(
  points: ByServer,
  games: ByServer,
  rules: Rules,
  board: Board,
  opener: Player,
  current: Outcome,
) -> Odds {
  if board.finished.size == rules.best_of - 1 { return current.odds() }
  sets = Sets {
    best_of: rules.best_of,
    set: matches.solve_set(points, games, rules.set) else panic("only a deadlock is endless"),
    final_set: matches.solve_set(points, games, rules.final_set)
      else panic("only a deadlock is endless"),
  }

  sets.play_during(board.sets_won(:a), board.sets_won(:b), opener, current)
}
