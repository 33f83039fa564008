// Lemmas that whoever leads after a pair of a deadlock's contests is sure to win.
part of deadlock

// A's lead once the current pair is over.
spec fn lead_after_pair(a: Int, b: Int, a_wins_next: Bool) -> Int {
  if (a + b) % 2 == 0 { a - b } else if a_wins_next { a + 1 - b } else { a - b - 1 }
}

spec fn lead_in(rules: Scoring, a: Int, b: Int) -> Int {
  lead_after_pair(a, b, rules.odds(a + b).is_certain(:a))
}

spec fn favorite(lead: Int) -> Player {
  if lead > 0 { :a } else { :b }
}

// A set's winner wins its last game, and only ever wins odd games or even ones.
spec fn sure_length(rules: Scoring, winner: Player) -> Parity {
  if winner == sure_winner(rules.serving.contests, rules.serving.first) { :odd } else { :even }
}

spec fn is_sure_from(
  rules: Scoring,
  winner: Player,
  length: Parity,
  a: Int,
  b: Int,
  limit: Int,
) -> Bool {
  rules.weight(:won(winner, length), a, b, limit) == rules.total(a + b, limit)
    and rules.total(a + b, limit) > 0
}

proof fn total_is_positive(rules: Scoring, played: Int, limit: Int) {
  require matches.is_deadlocked(rules)
  claim rules.total(played, limit) > 0
  decreases limit - played

  if played < limit { total_is_positive(rules, played + 1, limit) }
}

// The leader has won by the time that the players could both have `tie`.
proof fn stays_ahead(rules: Scoring, winner: Player, a: Int, b: Int, tie: Int) {
  require matches.is_deadlocked(rules),
    1 <= rules.lead <= 2,
    min(a, b) >= 0,
    not rules.is_over(a, b)
  require lead_in(rules, a, b) != 0, winner == favorite(lead_in(rules, a, b))
  require tie >= rules.target - 1, a + b <= 2 * tie
  claim is_sure_from(rules, winner, :even, a, b, 2 * tie)
    or is_sure_from(rules, winner, :odd, a, b, 2 * tie)
  claim if rules.serving.rotation == :alternate {
    is_sure_from(rules, winner, sure_length(rules, winner), a, b, 2 * tie)
  }

  decreases 2 * tie - a - b

  (next_a, next_b) = if rules.odds(a + b).is_certain(:a) { (a + 1, b) } else { (a, b + 1) }
  prove lead_in(rules, next_a, next_b) == lead_in(rules, a, b)
  total_is_positive(rules, a + b + 1, 2 * tie)
  follows_sure_contest(rules, winner, :even, a, b, 2 * tie)
  follows_sure_contest(rules, winner, :odd, a, b, 2 * tie)
  if not rules.is_over(next_a, next_b) { stays_ahead(rules, winner, next_a, next_b, tie) }
}

proof fn follows_sure_contest(
  rules: Scoring,
  winner: Player,
  length: Parity,
  a: Int,
  b: Int,
  limit: Int,
) {
  require matches.is_deadlocked(rules), not rules.is_over(a, b), a + b < limit

  spec next = if rules.odds(a + b).is_certain(:a) { (a + 1, b) } else { (a, b + 1) }
  claim if is_sure_from(rules, winner, length, next.0, next.1, limit) {
    is_sure_from(rules, winner, length, a, b, limit)
  }
}

proof fn tiebreak_has_fate(
  points: ByServer,
  games: ByServer,
  rules: Rules,
  board: Board,
  opener: Player,
) {
  spec target = rulebook.tiebreak_target(rules, board) else 0
  spec applies = are_deadlocked(points, games) and rulebook.is_live(rules, board) and target > 0
  spec rest = rulebook.tiebreak(points, target, opener, board.points.value())
  spec lead = lead_in(rest, rest.from.0, rest.from.1)
  claim if applies and lead == 0 { rest.sticks_at(rest.next_deuce()) }
  claim if applies and lead != 0 {
    rulebook.is_sure_to_finish(points, games, rules, board, opener, favorite(lead), :odd)
  }

  if applies and lead == 0 { matches.never_ends(rest) }
  if applies and lead != 0 {
    stays_ahead(rest, favorite(lead), rest.from.0, rest.from.1, rest.next_deuce())
  }
}

proof fn set_has_fate(
  points: ByServer,
  games: ByServer,
  rules: Rules,
  board: Board,
  opener: Player,
) {
  spec applies = are_deadlocked(points, games)
    and rulebook.is_live(rules, board)
    and rulebook.tiebreak_target(rules, board) is none
  spec set = rulebook.set_after(rules, board.finished.size)
  spec rest = rulebook.games_of_set(games, set, opener, board.games.value())
  spec lead = lead_in(rest, rest.from.0, rest.from.1)
  claim if applies and lead != 0 {
    rulebook.is_sure_to_finish(
      points,
      games,
      rules,
      board,
      opener,
      favorite(lead),
      sure_length(rest, favorite(lead)),
    )
  }

  claim if applies and lead == 0 and set.decider is :deciding_game {
    rulebook.is_sure_to_finish(
      points,
      games,
      rules,
      board,
      opener,
      sure_winner(games, opener),
      :odd,
    )
  }

  claim if applies and lead == 0 and set.decider is not :deciding_game {
    rulebook.current_set_sticks(
      points,
      games,
      rules,
      board,
      opener,
      Stuck.in_set(board.finished.size + 1, set, board.games),
    )
  }

  if applies and lead != 0 {
    tie = if set.decider is :tiebreak(_) { set.games.tie_at } else { rest.next_deuce() }
    stays_ahead(rest, favorite(lead), rest.from.0, rest.from.1, tie)
  } else if applies and set.decider is :deciding_game {
    matches.set_is_decided(points, games, set, opener, rest.from)
  } else if applies {
    matches.set_sticks(points, games, set, opener, board.finished.size + 1, board.games)
  }
}

// Who wins a match that only has deciding games left to play.
spec fn sure_champion(games: ByServer, a: Int, b: Int, opener: Player) -> Player {
  lead = lead_after_pair(a, b, sure_winner(games, opener) == :a)
  if lead != 0 { return favorite(lead) }
  sure_winner(games, if (a + b) % 2 == 0 { opener } else { opener.other() })
}

proof fn sets_are_decided(
  points: ByServer,
  games: ByServer,
  rules: Rules,
  a: Int,
  b: Int,
  opener: Player,
) {
  require are_deadlocked(points, games), min(a, b) >= 0, 2 * max(a, b) < rules.best_of
  require a + b == rules.best_of - 1 or rules.set.decider is :deciding_game
  require lead_after_pair(a, b, sure_winner(games, opener) == :a) != 0
    or rules.final_set.decider is :deciding_game
  claim rulebook.is_sure_to_win(games, rules, sure_champion(games, a, b, opener), a, b, opener)
  decreases rules.best_of - a - b

  matches.set_is_decided(points, games, rulebook.set_after(rules, a + b), opener, (0, 0))
  (next_a, next_b) = if sure_winner(games, opener) == :a { (a + 1, b) } else { (a, b + 1) }
  if 2 * max(next_a, next_b) < rules.best_of {
    sets_are_decided(points, games, rules, next_a, next_b, opener.other())
  }

  prove rulebook.is_sure_to_win(
    games,
    rules,
    sure_champion(games, a, b, opener),
    next_a,
    next_b,
    opener.other(),
  )
}

proof fn match_has_fate(
  points: ByServer,
  games: ByServer,
  rules: Rules,
  a: Size,
  b: Size,
  opener: Player,
) {
  spec applies = are_deadlocked(points, games) and 2 * max(a, b) < rules.best_of
  spec sticks_at_once = a + b < rules.best_of - 1 and rules.set.decider is not :deciding_game
  spec sticks_in_final = lead_after_pair(a, b, sure_winner(games, opener) == :a) == 0
    and rules.final_set.decider is not :deciding_game
  claim if applies {
    if sticks_at_once {
      rulebook.gets_stuck(points, games, rules, Stuck.in_set(a + b + 1, rules.set), a, b, opener)
    } else if sticks_in_final {
      rulebook.gets_stuck(
        points,
        games,
        rules,
        Stuck.in_set(rules.best_of, rules.final_set),
        a,
        b,
        opener,
      )
    } else {
      rulebook.is_sure_to_win(games, rules, sure_champion(games, a, b, opener), a, b, opener)
    }
  }

  if applies and sticks_at_once {
    matches.set_sticks(points, games, rules.set, opener, a + b + 1, love_all)
  } else if applies and sticks_in_final {
    matches.final_set_sticks(points, games, rules, a, b, opener)
  } else if applies {
    sets_are_decided(points, games, rules, a, b, opener)
  }
}
