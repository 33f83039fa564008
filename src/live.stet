// The odds of a match that's under way, from its next point up.
import ./board { Board }
import ./deadlock { Deadlock, Stuck }
import ./matches { Sets }
import ./odds { Odds, Player }
import ./race { Outcome, Parity }
import ./rulebook
import ./rules { Rules, SetRules }
import ./score { Score }
import ./serving { ByServer }
import ./tennis

// `game` is for the current game or tiebreak.
pub data LiveForecast { point: Odds, game: Odds, set: Odds, whole_match: Odds }

// Whether these are the exact odds, level by level, where no tie is endless.
pub spec fn LiveForecast.is_solved(
  self,
  point_odds: ByServer,
  game_odds: ByServer,
  rules: Rules,
  board: Board,
  first_server: Player,
) -> Bool {
  opener = rulebook.current_opener(board, first_server)
  rulebook.current_game(point_odds, rules, board, first_server).gives_odds(@game)
    and any set: Outcome {
      rulebook.is_current_set(point_odds, game_odds, rules, board, opener, @game, set)
        and rulebook.adds_up_to(set, @set)
        and rulebook.is_current_match(
          point_odds, game_odds, rules, board, opener, set, @whole_match,
        )
    }
}

// Whether play is sure to end one way, and these odds give all of each chance to its winner.
pub spec fn LiveForecast.is_sure(
  self,
  point_odds: ByServer,
  game_odds: ByServer,
  rules: Rules,
  board: Board,
  first_server: Player,
) -> Bool {
  opener = rulebook.current_opener(board, first_server)
  any winner: Player {
    any length: Parity {
      (a, b) = rulebook.sets_after(board, winner)
      next = rulebook.opener_after(opener, length)
      rulebook.is_sure_to_finish(point_odds, game_odds, rules, board, opener, winner, length)
        and (if rulebook.tiebreak_target(rules, board) is none {
          rulebook.goes_as_new(point_odds, game_odds, rules, board, first_server, @game)
        } else {
          @game.is_all_for(winner)
        })
        and @set.is_all_for(winner)
        and any champion: Player {
          rulebook.is_sure_to_win(game_odds, rules, champion, a, b, next)
            and @whole_match.is_all_for(champion)
        }
    }
  }
}

// Fails with Stuck if there's any chance of playing forever from this score.
pub fn forecast(
  point_odds: ByServer,
  rules: Rules,
  board: Board,
  first_server: Player,
) -> LiveForecast {
  proved require point_odds.is_playable() and rulebook.is_live(rules, board)

  // The figures are exact. That includes that the match is sure to end.
  claim if succeeds {
    result.point == point_odds.get(rulebook.next_server(rules, board, first_server))
  }

  claim if succeeds {
    any game_odds: ByServer {
      rulebook.are_games(point_odds, rules.game, game_odds)
        and (result.is_solved(point_odds, game_odds, rules, board, first_server)
          or result.is_sure(point_odds, game_odds, rules, board, first_server))
    }
  }

  // A match that's refused is sure to reach the tie that's named, and never to get past it.
  claim if fails Stuck(stuck) {
    any game_odds: ByServer {
      rulebook.are_games(point_odds, rules.game, game_odds)
        and rulebook.gets_stuck_from(point_odds, game_odds, rules, board, first_server, stuck)
    }
  }

  claim if fails { rulebook.is_deadlock(point_odds) }

  game_odds = tennis.game_by_server(point_odds, rules.game)

  if Deadlock.of(point_odds) is not none {
    deadlock.play_out(point_odds, game_odds, rules, board, first_server)
  } else {
    solve(point_odds, game_odds, rules, board, first_server)
  }
}

// Returns the forecast for any other match, by the recurrences.
fn solve(
  point_odds: ByServer,
  game_odds: ByServer,
  rules: Rules,
  board: Board,
  first_server: Player,
) -> LiveForecast {
  proved require point_odds.is_playable()
    and game_odds.is_playable()
    and rulebook.is_live(rules, board)
  claim result.point == point_odds.get(rulebook.next_server(rules, board, first_server))
  claim result.is_solved(point_odds, game_odds, rules, board, first_server)

  opener = board.opener(first_server)
  server = board.server(rules, first_server)
  game = if board.tiebreak(rules) is some(target) {
    tennis.tiebreak(point_odds, target, opener, board.points)
      else panic("only a deadlock is endless")
  } else {
    tennis.game(point_odds, rules.game, server, board.points)
  }

  set = Outcome.after(
    game,
    set_from(point_odds, game_odds, board.set(rules), opener, board.games.after(:a)),
    set_from(point_odds, game_odds, board.set(rules), opener, board.games.after(:b)),
  )

  whole_match = match_from(point_odds, game_odds, rules, board, opener, set)
  LiveForecast { point: point_odds.get(server), game, set: set.odds(), whole_match }
}

// Returns a set's outcome from the end of a game, which may have finished it.
fn set_from(
  point_odds: ByServer,
  game_odds: ByServer,
  rules: SetRules,
  opener: Player,
  from: Score,
) -> Outcome {
  proved require point_odds.is_playable() and game_odds.is_playable()
  claim rulebook.is_rest_of_set(point_odds, game_odds, rules, opener, result, from.value())
  claim result.total_weight() > 0

  if board.set_winner(rules, from) is some(winner) {
    return Outcome.of(Odds.sure_win(winner), Parity.of(from.turn()))
  }

  tennis.set(point_odds, game_odds, rules, opener, from) else panic("only a deadlock is endless")
}

// Returns the odds of the match, given the current set's outcome.
fn match_from(
  point_odds: ByServer,
  game_odds: ByServer,
  rules: Rules,
  board: Board,
  opener: Player,
  current: Outcome,
) -> Odds {
  proved require point_odds.is_playable() and game_odds.is_playable() and current.total_weight() > 0
  claim rulebook.is_current_match(point_odds, game_odds, rules, board, opener, current, result)

  if board.finished.size == rules.best_of - 1 { return current.odds() }
  sets = Sets.solve(point_odds, game_odds, rules) else panic("only a deadlock is endless")
  sets.play_during(board.sets_won(:a), board.sets_won(:b), opener, current)
}
