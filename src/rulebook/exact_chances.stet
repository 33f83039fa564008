// What it means for a chance to be exact. `Scoring.gives`, in scoring.stet, says so of one run of
// points or games, and this builds a match from those, a level at a time.
part of rulebook

// One player serves every point of a game.
pub spec fn game(
  point_odds: ByServer,
  rules: GameRules,
  server: Player,
  from: (Int, Int),
) -> Scoring {
  Scoring {
    finish: game_finish(rules),
    serving: Serving { first: server, rotation: :same_server, contests: point_odds },
    from,
  }
}

// Whether these are the exact odds of a game on each player's serve.
pub spec fn are_games(point_odds: ByServer, rules: GameRules, game_odds: ByServer) -> Bool {
  game(point_odds, rules, :a, (0, 0)).gives_odds(game_odds.a)
    and game(point_odds, rules, :b, (0, 0)).gives_odds(game_odds.b)
}

// Serve changes after a tiebreak's first point, and then every two.
pub spec fn tiebreak(
  point_odds: ByServer,
  target: Int,
  first: Player,
  from: (Int, Int),
) -> Scoring {
  Scoring {
    finish: tiebreak_finish(target),
    serving: Serving { first, rotation: :tiebreak, contests: point_odds },
    from,
  }
}

// The games of a set, without its tiebreak. The server alternates by game.
pub spec fn games_of_set(
  game_odds: ByServer,
  rules: SetRules,
  opener: Player,
  from: (Int, Int),
) -> Scoring {
  Scoring {
    finish: Finish { ..set_finish(rules), tiebreak_at: none },
    serving: Serving { first: opener, rotation: :alternate, contests: game_odds },
    from,
  }
}

// Whether these are the exact chances of a set, given those of a point and a game.
pub spec fn is_set(
  point_odds: ByServer,
  game_odds: ByServer,
  rules: SetRules,
  opener: Player,
  outcome: Outcome,
  from: (Int, Int),
) -> Bool {
  set = games_of_set(game_odds, rules, opener, from)
  :tiebreak(target) = rules.decider else return set.gives(outcome)
  any odds: Odds {
    tiebreak(point_odds, target, tiebreak_server(rules, opener), (0, 0)).gives_odds(odds)
      and Scoring { ..set, finish: set_finish(rules), tiebreak_odds: odds }.gives(outcome)
  }
}

// The game or the tiebreak that's being played, from its points.
pub spec fn current_game(
  point_odds: ByServer,
  rules: Rules,
  board: Board,
  first_server: Player,
) -> Scoring {
  if tiebreak_target(rules, board) is some(target) {
    set = set_after(rules, board.finished.size)
    tiebreak(
      point_odds,
      target,
      tiebreak_server(set, current_opener(board, first_server)),
      board.points.value(),
    )
  } else {
    game(point_odds, rules.game, next_server(rules, board, first_server), board.points.value())
  }
}

// Whether these are the exact chances of a set from the end of a game, which may have finished it.
pub spec fn is_rest_of_set(
  point_odds: ByServer,
  game_odds: ByServer,
  rules: SetRules,
  opener: Player,
  outcome: Outcome,
  from: (Int, Int),
) -> Bool {
  if not set_finish(rules).can_end_at(from) {
    return is_set(point_odds, game_odds, rules, opener, outcome, from)
  }

  winner: Player = if from.0 > from.1 { :a } else { :b }
  length: Parity = if (from.0 + from.1) % 2 == 0 { :even } else { :odd }
  outcome.total_weight() > 0 and outcome.weight(winner, length) == outcome.total_weight()
}

// Whether these are the exact chances of the current set, given the odds of its current game.
pub spec fn is_current_set(
  point_odds: ByServer,
  game_odds: ByServer,
  rules: Rules,
  board: Board,
  opener: Player,
  this_game: Odds,
  outcome: Outcome,
) -> Bool {
  set = set_after(rules, board.finished.size)
  (a, b) = board.games.value()
  any won_by_a: Outcome {
    any won_by_b: Outcome {
      is_rest_of_set(point_odds, game_odds, set, opener, won_by_a, (a + 1, b))
        and is_rest_of_set(point_odds, game_odds, set, opener, won_by_b, (a, b + 1))
        and outcome.is_average(this_game, won_by_a, won_by_b)
    }
  }
}

// Whether these are the odds of winning, at either length.
pub spec fn adds_up_to(outcome: Outcome, odds: Odds) -> Bool {
  odds.total_weight() > 0
    and odds.weight(:a) == outcome.weight(:a, :even) + outcome.weight(:a, :odd)
    and odds.weight(:b) == outcome.weight(:b, :even) + outcome.weight(:b, :odd)
}

// Whether these are the exact odds of the match, given the chances of its current set.
pub spec fn is_current_match(
  point_odds: ByServer,
  game_odds: ByServer,
  rules: Rules,
  board: Board,
  opener: Player,
  this_set: Outcome,
  odds: Odds,
) -> Bool {
  if board.finished.size == rules.best_of - 1 { return adds_up_to(this_set, odds) }
  (a, b) = (sets_won(board.finished, :a), sets_won(board.finished, :b))
  odds.total_weight() > 0 and any sets: Sets {
    sets.follows(point_odds, game_odds, rules) and sets.set_leads_to(a, b, opener, this_set, odds)
  }
}
