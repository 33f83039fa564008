// Lemmas about a deadlock, in which every pair of contests is split. The first half shows that a
// level score keeps coming back, and the second that whoever leads after a pair is sure to win.
part of deadlock

// Whether this is a deadlock whose players take turns to serve, so each wins one of every pair.
spec fn splits_every_pair(scoring: Scoring) -> Bool {
  scoring.serving.contests.is_playable()
    and rulebook.is_deadlock(scoring.serving.contests)
    and scoring.serving.rotation != :same_server
    and scoring.finish.tiebreak_at is none
    and scoring.finish.target >= 1
}

spec fn sure_winner(contests: ByServer, server: Player) -> Player {
  if contests.a.is_certain(:a) { server } else { server.other() }
}

// Whether the score is level, or is sure to be after the next contest.
spec fn stays_close(scoring: Scoring, a: Int, b: Int) -> Bool {
  a >= 0
    and b >= 0
    and (a == b
      or (a == b + 1 and scoring.odds(a + b).is_certain(:b))
      or (b == a + 1 and scoring.odds(a + b).is_certain(:a)))
}

// Whether a deadlock stands this way at `limit`. With a lead of one, it ends at its last contest.
spec fn is_fate(scoring: Scoring, standing: Standing, limit: Int) -> Bool {
  if scoring.finish.lead == 2 { return standing == :open }
  scoring.finish.lead == 1
    and limit == 2 * scoring.finish.target - 1
    and standing is :won(winner, :odd)
    and scoring.odds(limit - 1).is_certain(winner)
}

proof fn meets_its_fate(scoring: Scoring, standing: Standing, a: Int, b: Int, limit: Int) {
  require splits_every_pair(scoring), is_fate(scoring, standing, limit), stays_close(scoring, a, b)
  require scoring.finish.lead == 2 or a + b < limit
  claim scoring.weight(standing, a, b, limit) == scoring.total(a + b, limit)
  claim scoring.total(a + b, limit) > 0
  decreases limit - a - b

  if a + b < (if scoring.finish.lead == 1 { limit - 1 } else { limit }) {
    if scoring.odds(a + b).is_certain(:a) {
      meets_its_fate(scoring, standing, a + 1, b, limit)
    } else {
      meets_its_fate(scoring, standing, a, b + 1, limit)
    }
  }
}

proof fn never_ends(scoring: Scoring) {
  require splits_every_pair(scoring),
    scoring.finish.lead == 2,
    stays_close(scoring, scoring.from.0, scoring.from.1)
  claim scoring.sticks_at(scoring.next_deuce())

  prove every limit: Number { scoring.is_sure(:open, limit.value) } by {
    meets_its_fate(scoring, :open, scoring.from.0, scoring.from.1, limit.value)
  }
}

// A set that takes a lead of two gets stuck at its tie.
proof fn set_sticks(
  point_odds: ByServer,
  game_odds: ByServer,
  rules: SetRules,
  opener: Player,
  set_number: Size,
  from: Score,
) {
  require serve_decides_all(point_odds, game_odds), rules.decider is not :deciding_game
  require stays_close(
    rulebook.games_of_set(game_odds, rules, opener, from.value()),
    from.a.value(),
    from.b.value(),
  )
  require rules.decider is :advantage or max(from.a.value(), from.b.value()) <= rules.race.tie_at
  claim rulebook.sticks_at(
    point_odds,
    game_odds,
    rules,
    opener,
    Stuck.in_set(set_number, rules, from),
    from.value(),
  )

  set = rulebook.games_of_set(game_odds, rules, opener, from.value())
  if rules.decider is :tiebreak(target) {
    meets_its_fate(set, :open, from.a.value(), from.b.value(), 2 * rules.race.tie_at)
    never_ends(
      rulebook.tiebreak(point_odds, target, rulebook.tiebreak_server(rules, opener), (0, 0))
    )
  } else {
    never_ends(set)  // With no tiebreak, it's the games that go on forever.
  }
}

// One that doesn't goes to the deciding game, which its opener serves.
proof fn set_is_decided(
  point_odds: ByServer,
  game_odds: ByServer,
  rules: SetRules,
  opener: Player,
  from: (Int, Int),
) {
  require serve_decides_all(point_odds, game_odds), rules.decider is :deciding_game
  require stays_close(rulebook.games_of_set(game_odds, rules, opener, from), from.0, from.1)
  require max(from.0, from.1) < rules.race.target

  spec set = rulebook.games_of_set(game_odds, rules, opener, from)
  claim set.is_sure_to_give(sure_winner(game_odds, opener), :odd)

  limit = Number { value: 2 * rules.race.target - 1 }
  meets_its_fate(set, :won(sure_winner(game_odds, opener), :odd), from.0, from.1, limit.value)
}

// The players open those sets in turn, and so they win them in turn, up to the final set.
proof fn final_set_sticks(
  point_odds: ByServer,
  game_odds: ByServer,
  rules: Rules,
  a: Int,
  b: Int,
  opener: Player,
) {
  require serve_decides_all(point_odds, game_odds), rules.final_set.decider is not :deciding_game
  require a + b == rules.best_of - 1 or rules.set.decider is :deciding_game
  require a >= 0, b >= 0, a + b < rules.best_of
  require a == b or (if sure_winner(game_odds, opener) == :a { b == a + 1 } else { a == b + 1 })

  spec stuck = Stuck.in_set(rules.best_of, rules.final_set)
  claim rulebook.gets_stuck(point_odds, game_odds, rules, stuck, a, b, opener)

  decreases rules.best_of - a - b

  if a + b == rules.best_of - 1 {
    set_sticks(point_odds, game_odds, rules.final_set, opener, rules.best_of, love_all)
  } else {
    set_is_decided(point_odds, game_odds, rules.set, opener, (0, 0))
    if sure_winner(game_odds, opener) == :a {
      final_set_sticks(point_odds, game_odds, rules, a + 1, b, opener.other())
    } else {
      final_set_sticks(point_odds, game_odds, rules, a, b + 1, opener.other())
    }
  }
}

// From 0-0, play gets stuck in the first set that takes a lead of two.
pub proof fn sticks_from_start(
  point_odds: ByServer,
  game_odds: ByServer,
  rules: Rules,
  first: Player,
) {
  spec first_set = rulebook.set_after(rules, 0)
  spec sticks_at_once = first_set.decider is not :deciding_game
  spec applies = serve_decides_all(point_odds, game_odds)
    and (sticks_at_once or rules.final_set.decider is not :deciding_game)
  claim if applies {
    rulebook.gets_stuck(point_odds, game_odds, rules, Stuck.from_start(rules), 0, 0, first)
  }

  if applies and sticks_at_once {
    set_sticks(point_odds, game_odds, first_set, first, 1, love_all)
  } else if applies {
    final_set_sticks(point_odds, game_odds, rules, 0, 0, first)
  }
}

// A's lead once the current pair is over.
spec fn lead_after_pair(a: Int, b: Int, a_wins_next: Bool) -> Int {
  if (a + b) % 2 == 0 { a - b } else if a_wins_next { a + 1 - b } else { a - b - 1 }
}

spec fn lead_in(scoring: Scoring, a: Int, b: Int) -> Int {
  lead_after_pair(a, b, scoring.odds(a + b).is_certain(:a))
}

spec fn favorite(lead: Int) -> Player {
  if lead > 0 { :a } else { :b }
}

// A set's winner wins its last game, and only ever wins odd games or even ones.
spec fn sure_length(scoring: Scoring, winner: Player) -> Parity {
  if winner == sure_winner(scoring.serving.contests, scoring.serving.first) { :odd } else { :even }
}

spec fn is_sure_from(
  scoring: Scoring,
  winner: Player,
  length: Parity,
  a: Int,
  b: Int,
  limit: Int,
) -> Bool {
  scoring.weight(:won(winner, length), a, b, limit) == scoring.total(a + b, limit)
    and scoring.total(a + b, limit) > 0
}

proof fn total_is_positive(scoring: Scoring, played: Int, limit: Int) {
  require splits_every_pair(scoring)
  claim scoring.total(played, limit) > 0
  decreases limit - played

  if played < limit { total_is_positive(scoring, played + 1, limit) }
}

// The leader has won by the time that the players could both have `tie`.
proof fn stays_ahead(scoring: Scoring, winner: Player, a: Int, b: Int, tie: Int) {
  require splits_every_pair(scoring),
    1 <= scoring.finish.lead <= 2,
    min(a, b) >= 0,
    not scoring.finish.is_over(a, b)
  require lead_in(scoring, a, b) != 0, winner == favorite(lead_in(scoring, a, b))
  require tie >= scoring.finish.target - 1, a + b <= 2 * tie
  claim is_sure_from(scoring, winner, :even, a, b, 2 * tie)
    or is_sure_from(scoring, winner, :odd, a, b, 2 * tie)
  claim if scoring.serving.rotation == :alternate {
    is_sure_from(scoring, winner, sure_length(scoring, winner), a, b, 2 * tie)
  }

  decreases 2 * tie - a - b

  (next_a, next_b) = if scoring.odds(a + b).is_certain(:a) { (a + 1, b) } else { (a, b + 1) }
  prove lead_in(scoring, next_a, next_b) == lead_in(scoring, a, b)
  total_is_positive(scoring, a + b + 1, 2 * tie)
  follows_sure_contest(scoring, winner, :even, a, b, 2 * tie)
  follows_sure_contest(scoring, winner, :odd, a, b, 2 * tie)
  if not scoring.finish.is_over(next_a, next_b) {
    stays_ahead(scoring, winner, next_a, next_b, tie)
  }
}

proof fn follows_sure_contest(
  scoring: Scoring,
  winner: Player,
  length: Parity,
  a: Int,
  b: Int,
  limit: Int,
) {
  require splits_every_pair(scoring), not scoring.finish.is_over(a, b), a + b < limit

  spec next = if scoring.odds(a + b).is_certain(:a) { (a + 1, b) } else { (a, b + 1) }
  claim if is_sure_from(scoring, winner, length, next.0, next.1, limit) {
    is_sure_from(scoring, winner, length, a, b, limit)
  }
}

proof fn tiebreak_has_fate(
  point_odds: ByServer,
  game_odds: ByServer,
  rules: Rules,
  board: Board,
  opener: Player,
) {
  spec target = rulebook.tiebreak_target(rules, board) else 0
  spec applies =
    serve_decides_all(point_odds, game_odds) and rulebook.is_live(rules, board) and target > 0
  spec rest = rulebook.tiebreak(point_odds, target, opener, board.points.value())
  spec lead = lead_in(rest, rest.from.0, rest.from.1)
  claim if applies and lead == 0 { rest.sticks_at(rest.next_deuce()) }
  claim if applies and lead != 0 {
    rulebook.is_sure_to_finish(point_odds, game_odds, rules, board, opener, favorite(lead), :odd)
  }

  if applies and lead == 0 { never_ends(rest) }
  if applies and lead != 0 {
    stays_ahead(rest, favorite(lead), rest.from.0, rest.from.1, rest.next_deuce())
  }
}

proof fn set_has_fate(
  point_odds: ByServer,
  game_odds: ByServer,
  rules: Rules,
  board: Board,
  opener: Player,
) {
  spec applies = serve_decides_all(point_odds, game_odds)
    and rulebook.is_live(rules, board)
    and rulebook.tiebreak_target(rules, board) is none
  spec set = rulebook.set_after(rules, board.finished.size)
  spec rest = rulebook.games_of_set(game_odds, set, opener, board.games.value())
  spec lead = lead_in(rest, rest.from.0, rest.from.1)
  claim if applies and lead != 0 {
    rulebook.is_sure_to_finish(
      point_odds,
      game_odds,
      rules,
      board,
      opener,
      favorite(lead),
      sure_length(rest, favorite(lead)),
    )
  }

  claim if applies and lead == 0 and set.decider is :deciding_game {
    rulebook.is_sure_to_finish(
      point_odds,
      game_odds,
      rules,
      board,
      opener,
      sure_winner(game_odds, opener),
      :odd,
    )
  }

  claim if applies and lead == 0 and set.decider is not :deciding_game {
    rulebook.current_set_sticks(
      point_odds,
      game_odds,
      rules,
      board,
      opener,
      Stuck.in_set(board.finished.size + 1, set, board.games),
    )
  }

  if applies and lead != 0 {
    tie = if set.decider is :tiebreak(_) { set.race.tie_at } else { rest.next_deuce() }
    stays_ahead(rest, favorite(lead), rest.from.0, rest.from.1, tie)
  } else if applies and set.decider is :deciding_game {
    set_is_decided(point_odds, game_odds, set, opener, rest.from)
  } else if applies {
    set_sticks(point_odds, game_odds, set, opener, board.finished.size + 1, board.games)
  }
}

// Who wins a match that only has deciding games left to play.
spec fn sure_champion(game_odds: ByServer, a: Int, b: Int, opener: Player) -> Player {
  lead = lead_after_pair(a, b, sure_winner(game_odds, opener) == :a)
  if lead != 0 { return favorite(lead) }
  sure_winner(game_odds, if (a + b) % 2 == 0 { opener } else { opener.other() })
}

proof fn sets_are_decided(
  point_odds: ByServer,
  game_odds: ByServer,
  rules: Rules,
  a: Int,
  b: Int,
  opener: Player,
) {
  require serve_decides_all(point_odds, game_odds), min(a, b) >= 0, 2 * max(a, b) < rules.best_of
  require a + b == rules.best_of - 1 or rules.set.decider is :deciding_game
  require lead_after_pair(a, b, sure_winner(game_odds, opener) == :a) != 0
    or rules.final_set.decider is :deciding_game
  claim rulebook.is_sure_to_win(
    game_odds,
    rules,
    sure_champion(game_odds, a, b, opener),
    a,
    b,
    opener,
  )
  decreases rules.best_of - a - b

  set_is_decided(point_odds, game_odds, rulebook.set_after(rules, a + b), opener, (0, 0))
  (next_a, next_b) = if sure_winner(game_odds, opener) == :a { (a + 1, b) } else { (a, b + 1) }
  if 2 * max(next_a, next_b) < rules.best_of {
    sets_are_decided(point_odds, game_odds, rules, next_a, next_b, opener.other())
  }

  prove rulebook.is_sure_to_win(
    game_odds,
    rules,
    sure_champion(game_odds, a, b, opener),
    next_a,
    next_b,
    opener.other(),
  )
}

proof fn match_has_fate(
  point_odds: ByServer,
  game_odds: ByServer,
  rules: Rules,
  a: Size,
  b: Size,
  opener: Player,
) {
  spec applies = serve_decides_all(point_odds, game_odds) and 2 * max(a, b) < rules.best_of
  spec sticks_at_once = a + b < rules.best_of - 1 and rules.set.decider is not :deciding_game
  spec sticks_in_final = lead_after_pair(a, b, sure_winner(game_odds, opener) == :a) == 0
    and rules.final_set.decider is not :deciding_game
  claim if applies {
    if sticks_at_once {
      rulebook.gets_stuck(
        point_odds,
        game_odds,
        rules,
        Stuck.in_set(a + b + 1, rules.set),
        a,
        b,
        opener,
      )
    } else if sticks_in_final {
      rulebook.gets_stuck(
        point_odds,
        game_odds,
        rules,
        Stuck.in_set(rules.best_of, rules.final_set),
        a,
        b,
        opener,
      )
    } else {
      rulebook.is_sure_to_win(
        game_odds,
        rules,
        sure_champion(game_odds, a, b, opener),
        a,
        b,
        opener,
      )
    }
  }

  if applies and sticks_at_once {
    set_sticks(point_odds, game_odds, rules.set, opener, a + b + 1, love_all)
  } else if applies and sticks_in_final {
    final_set_sticks(point_odds, game_odds, rules, a, b, opener)
  } else if applies {
    sets_are_decided(point_odds, game_odds, rules, a, b, opener)
  }
}
