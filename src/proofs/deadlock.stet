// Lemmas that whoever leads after a pair of a deadlock's contests is sure to win.
part of deadlock

// A's lead once the current pair is over.
spec fn lead_after_pair(a: Int, b: Int, a_wins_next: Bool) -> Int {
  if (a + b) % 2 == 0 { a - b } else if a_wins_next { a + 1 - b } else { a - b - 1 }
}

spec fn lead_in(scoring: Scoring, a: Int, b: Int) -> Int {
  lead_after_pair(a, b, scoring.odds(a + b).is_certain(:a))
}

spec fn favorite(lead: Int) -> Player {
  if lead > 0 { :a } else { :b }
}

// A set's winner wins its last game, and only ever wins odd games or even ones.
spec fn sure_length(scoring: Scoring, winner: Player) -> Parity {
  if winner == sure_winner(scoring.serving.contests, scoring.serving.first) { :odd } else { :even }
}

spec fn is_sure_from(
  scoring: Scoring,
  winner: Player,
  length: Parity,
  a: Int,
  b: Int,
  limit: Int,
) -> Bool {
  scoring.weight(:won(winner, length), a, b, limit) == scoring.total(a + b, limit)
    and scoring.total(a + b, limit) > 0
}

proof fn total_is_positive(scoring: Scoring, played: Int, limit: Int) {
  require matches.is_deadlocked(scoring)
  claim scoring.total(played, limit) > 0
  decreases limit - played

  if played < limit { total_is_positive(scoring, played + 1, limit) }
}

// The leader has won by the time that the players could both have `tie`.
proof fn stays_ahead(scoring: Scoring, winner: Player, a: Int, b: Int, tie: Int) {
  require matches.is_deadlocked(scoring),
    1 <= scoring.finish.lead <= 2,
    min(a, b) >= 0,
    not scoring.finish.is_over(a, b)
  require lead_in(scoring, a, b) != 0, winner == favorite(lead_in(scoring, a, b))
  require tie >= scoring.finish.target - 1, a + b <= 2 * tie
  claim is_sure_from(scoring, winner, :even, a, b, 2 * tie)
    or is_sure_from(scoring, winner, :odd, a, b, 2 * tie)
  claim if scoring.serving.rotation == :alternate {
    is_sure_from(scoring, winner, sure_length(scoring, winner), a, b, 2 * tie)
  }

  decreases 2 * tie - a - b

  (next_a, next_b) = if scoring.odds(a + b).is_certain(:a) { (a + 1, b) } else { (a, b + 1) }
  prove lead_in(scoring, next_a, next_b) == lead_in(scoring, a, b)
  total_is_positive(scoring, a + b + 1, 2 * tie)
  follows_sure_contest(scoring, winner, :even, a, b, 2 * tie)
  follows_sure_contest(scoring, winner, :odd, a, b, 2 * tie)
  if not scoring.finish.is_over(next_a, next_b) {
    stays_ahead(scoring, winner, next_a, next_b, tie)
  }
}

proof fn follows_sure_contest(
  scoring: Scoring,
  winner: Player,
  length: Parity,
  a: Int,
  b: Int,
  limit: Int,
) {
  require matches.is_deadlocked(scoring), not scoring.finish.is_over(a, b), a + b < limit

  spec next = if scoring.odds(a + b).is_certain(:a) { (a + 1, b) } else { (a, b + 1) }
  claim if is_sure_from(scoring, winner, length, next.0, next.1, limit) {
    is_sure_from(scoring, winner, length, a, b, limit)
  }
}

proof fn tiebreak_has_fate(
  point_odds: ByServer,
  game_odds: ByServer,
  rules: Rules,
  board: Board,
  opener: Player,
) {
  spec target = rulebook.tiebreak_target(rules, board) else 0
  spec applies =
    are_deadlocked(point_odds, game_odds) and rulebook.is_live(rules, board) and target > 0
  spec rest = rulebook.tiebreak(point_odds, target, opener, board.points.value())
  spec lead = lead_in(rest, rest.from.0, rest.from.1)
  claim if applies and lead == 0 { rest.sticks_at(rest.next_deuce()) }
  claim if applies and lead != 0 {
    rulebook.is_sure_to_finish(point_odds, game_odds, rules, board, opener, favorite(lead), :odd)
  }

  if applies and lead == 0 { matches.never_ends(rest) }
  if applies and lead != 0 {
    stays_ahead(rest, favorite(lead), rest.from.0, rest.from.1, rest.next_deuce())
  }
}

proof fn set_has_fate(
  point_odds: ByServer,
  game_odds: ByServer,
  rules: Rules,
  board: Board,
  opener: Player,
) {
  spec applies = are_deadlocked(point_odds, game_odds)
    and rulebook.is_live(rules, board)
    and rulebook.tiebreak_target(rules, board) is none
  spec set = rulebook.set_after(rules, board.finished.size)
  spec rest = rulebook.games_of_set(game_odds, set, opener, board.games.value())
  spec lead = lead_in(rest, rest.from.0, rest.from.1)
  claim if applies and lead != 0 {
    rulebook.is_sure_to_finish(
      point_odds,
      game_odds,
      rules,
      board,
      opener,
      favorite(lead),
      sure_length(rest, favorite(lead)),
    )
  }

  claim if applies and lead == 0 and set.decider is :deciding_game {
    rulebook.is_sure_to_finish(
      point_odds,
      game_odds,
      rules,
      board,
      opener,
      sure_winner(game_odds, opener),
      :odd,
    )
  }

  claim if applies and lead == 0 and set.decider is not :deciding_game {
    rulebook.current_set_sticks(
      point_odds,
      game_odds,
      rules,
      board,
      opener,
      Stuck.in_set(board.finished.size + 1, set, board.games),
    )
  }

  if applies and lead != 0 {
    tie = if set.decider is :tiebreak(_) { set.race.tie_at } else { rest.next_deuce() }
    stays_ahead(rest, favorite(lead), rest.from.0, rest.from.1, tie)
  } else if applies and set.decider is :deciding_game {
    matches.set_is_decided(point_odds, game_odds, set, opener, rest.from)
  } else if applies {
    matches.set_sticks(point_odds, game_odds, set, opener, board.finished.size + 1, board.games)
  }
}

// Who wins a match that only has deciding games left to play.
spec fn sure_champion(game_odds: ByServer, a: Int, b: Int, opener: Player) -> Player {
  lead = lead_after_pair(a, b, sure_winner(game_odds, opener) == :a)
  if lead != 0 { return favorite(lead) }
  sure_winner(game_odds, if (a + b) % 2 == 0 { opener } else { opener.other() })
}

proof fn sets_are_decided(
  point_odds: ByServer,
  game_odds: ByServer,
  rules: Rules,
  a: Int,
  b: Int,
  opener: Player,
) {
  require are_deadlocked(point_odds, game_odds), min(a, b) >= 0, 2 * max(a, b) < rules.best_of
  require a + b == rules.best_of - 1 or rules.set.decider is :deciding_game
  require lead_after_pair(a, b, sure_winner(game_odds, opener) == :a) != 0
    or rules.final_set.decider is :deciding_game
  claim rulebook.is_sure_to_win(
    game_odds,
    rules,
    sure_champion(game_odds, a, b, opener),
    a,
    b,
    opener,
  )
  decreases rules.best_of - a - b

  matches.set_is_decided(point_odds, game_odds, rulebook.set_after(rules, a + b), opener, (0, 0))
  (next_a, next_b) = if sure_winner(game_odds, opener) == :a { (a + 1, b) } else { (a, b + 1) }
  if 2 * max(next_a, next_b) < rules.best_of {
    sets_are_decided(point_odds, game_odds, rules, next_a, next_b, opener.other())
  }

  prove rulebook.is_sure_to_win(
    game_odds,
    rules,
    sure_champion(game_odds, a, b, opener),
    next_a,
    next_b,
    opener.other(),
  )
}

proof fn match_has_fate(
  point_odds: ByServer,
  game_odds: ByServer,
  rules: Rules,
  a: Size,
  b: Size,
  opener: Player,
) {
  spec applies = are_deadlocked(point_odds, game_odds) and 2 * max(a, b) < rules.best_of
  spec sticks_at_once = a + b < rules.best_of - 1 and rules.set.decider is not :deciding_game
  spec sticks_in_final = lead_after_pair(a, b, sure_winner(game_odds, opener) == :a) == 0
    and rules.final_set.decider is not :deciding_game
  claim if applies {
    if sticks_at_once {
      rulebook.gets_stuck(
        point_odds,
        game_odds,
        rules,
        Stuck.in_set(a + b + 1, rules.set),
        a,
        b,
        opener,
      )
    } else if sticks_in_final {
      rulebook.gets_stuck(
        point_odds,
        game_odds,
        rules,
        Stuck.in_set(rules.best_of, rules.final_set),
        a,
        b,
        opener,
      )
    } else {
      rulebook.is_sure_to_win(
        game_odds,
        rules,
        sure_champion(game_odds, a, b, opener),
        a,
        b,
        opener,
      )
    }
  }

  if applies and sticks_at_once {
    matches.set_sticks(point_odds, game_odds, rules.set, opener, a + b + 1, love_all)
  } else if applies and sticks_in_final {
    matches.final_set_sticks(point_odds, game_odds, rules, a, b, opener)
  } else if applies {
    sets_are_decided(point_odds, game_odds, rules, a, b, opener)
  }
}
