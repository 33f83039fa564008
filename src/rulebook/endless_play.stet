// When play is sure to go on forever, or sure to end one way.
part of rulebook

// A deadlock is when the server is sure to win, or sure to lose, whoever it is.
pub spec fn is_deadlock(contests: ByServer) -> Bool {
  (contests.a.is_certain(:a) and contests.b.is_certain(:b))
    or (contests.a.is_certain(:b) and contests.b.is_certain(:a))
}

// Whether a set is sure to reach this tie, and never to end.
pub spec fn sticks_at(
  point_odds: ByServer,
  game_odds: ByServer,
  rules: SetRules,
  opener: Player,
  stuck: Stuck,
  from: (Int, Int),
) -> Bool {
  set = games_of_set(game_odds, rules, opener, from)
  :tiebreak(target) = rules.decider
    else return stuck.tiebreak_points_each is none and set.sticks_at(stuck.games_each.value())
  stuck.games_each.value() == rules.race.tie_at
    and set.is_sure_to_reach(stuck.games_each.value())
    and stuck.tiebreak_points_each is some(tie)
    and tiebreak(point_odds, target, tiebreak_server(rules, opener), (0, 0)).sticks_at(tie.value())
}

// Whether a match at `a`-`b` in sets is sure to go on to the set that's named, and to stick there.
pub spec fn gets_stuck(
  point_odds: ByServer,
  game_odds: ByServer,
  rules: Rules,
  stuck: Stuck,
  a: Int,
  b: Int,
  opener: Player,
) -> Bool {
  decreases stuck.set_number - a - b

  if wins_match(rules, max(a, b)) or a + b >= stuck.set_number { return false }
  set = set_after(rules, a + b)
  if a + b + 1 == stuck.set_number {
    return sticks_at(point_odds, game_odds, set, opener, stuck, (0, 0))
  }

  // This set is sure to end one way, with no tiebreak, and the match goes on from there.
  set.decider is not :tiebreak(_) and any winner: Player {
    any length: Parity {
      (next_a, next_b) = plus_one((a, b), winner)
      games_of_set(game_odds, set, opener, (0, 0)).is_sure_to_give(winner, length)
        and gets_stuck(
          point_odds,
          game_odds,
          rules,
          stuck,
          next_a,
          next_b,
          opener_after(opener, length),
        )
    }
  }
}

// Whether a match at `a`-`b` in sets is sure to end, with this champion.
pub spec fn is_sure_to_win(
  game_odds: ByServer,
  rules: Rules,
  champion: Player,
  a: Int,
  b: Int,
  opener: Player,
) -> Bool {
  decreases rules.best_of - a - b

  if wins_match(rules, max(a, b)) { return (champion == :a) == (a > b) }
  set = set_after(rules, a + b)
  set.decider is not :tiebreak(_) and any winner: Player {
    any length: Parity {
      (next_a, next_b) = plus_one((a, b), winner)
      games_of_set(game_odds, set, opener, (0, 0)).is_sure_to_give(winner, length)
        and is_sure_to_win(game_odds, rules, champion, next_a, next_b, opener_after(opener, length))
    }
  }
}

// Whether these are the current game's exact odds, and it's sure to go as a new one would.
pub spec fn goes_as_new(
  point_odds: ByServer,
  game_odds: ByServer,
  rules: Rules,
  board: Board,
  first_server: Player,
  odds: Odds,
) -> Bool {
  new_game = if next_server(rules, board, first_server) == :a { game_odds.a } else { game_odds.b }
  current_game(point_odds, rules, board, first_server).gives_odds(odds)
    and ((odds.is_all_for(:a) and new_game.is_all_for(:a))
      or (odds.is_all_for(:b) and new_game.is_all_for(:b)))
}

// Whether the current set is sure to end this way, if a game that's under way goes as a new one
// would.
pub spec fn is_sure_to_finish(
  point_odds: ByServer,
  game_odds: ByServer,
  rules: Rules,
  board: Board,
  opener: Player,
  winner: Player,
  length: Parity,
) -> Bool {
  set = set_after(rules, board.finished.size)
  if tiebreak_target(rules, board) is some(target) {
    rest = tiebreak(point_odds, target, tiebreak_server(set, opener), board.points.value())
    return length == :odd
      and (rest.is_sure_to_give(winner, :even) or rest.is_sure_to_give(winner, :odd))
  }

  rest = games_of_set(game_odds, set, opener, board.games.value())
  if set.decider is :tiebreak(_) {
    rest.is_sure(:won(winner, length), 2 * set.race.tie_at)
  } else {
    rest.is_sure_to_give(winner, length)
  }
}

// Whether it's sure to stick at this tie, on the same condition.
pub spec fn current_set_sticks(
  point_odds: ByServer,
  game_odds: ByServer,
  rules: Rules,
  board: Board,
  opener: Player,
  stuck: Stuck,
) -> Bool {
  set = set_after(rules, board.finished.size)
  if stuck.set_number != board.finished.size + 1 { return false }
  target = tiebreak_target(rules, board)
    else return sticks_at(point_odds, game_odds, set, opener, stuck, board.games.value())
  stuck.games_each.value() == set.race.tie_at
    and stuck.tiebreak_points_each is some(tie)
    and tiebreak(point_odds, target, tiebreak_server(set, opener), board.points.value())
      .sticks_at(tie.value())
}

// Whether a match is sure to go on from this board to the tie that's named, and to stick there.
pub spec fn gets_stuck_from(
  point_odds: ByServer,
  game_odds: ByServer,
  rules: Rules,
  board: Board,
  first_server: Player,
  stuck: Stuck,
) -> Bool {
  opener = current_opener(board, first_server)
  game_goes_as_new = any odds: Odds {
    goes_as_new(point_odds, game_odds, rules, board, first_server, odds)
  }

  (tiebreak_target(rules, board) is not none or game_goes_as_new)
    and (current_set_sticks(point_odds, game_odds, rules, board, opener, stuck)
      or any winner: Player {
        any length: Parity {
          (a, b) = sets_after(board, winner)
          next = opener_after(opener, length)
          is_sure_to_finish(point_odds, game_odds, rules, board, opener, winner, length)
            and gets_stuck(point_odds, game_odds, rules, stuck, a, b, next)
        }
      })
}
