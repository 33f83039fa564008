// Lemmas about a deadlock, in which the server is sure to win, or sure to lose. Every pair of
// contests is then split, so the score keeps coming back to level.
part of matches

pub spec fn is_deadlocked(scoring: Scoring) -> Bool {
  scoring.serving.contests.is_playable()
    and scoring.serving.contests.is_deadlock()
    and scoring.serving.rotation != :same_server
    and scoring.finish.tiebreak_at is none
    and scoring.finish.target >= 1
}

pub spec fn sure_winner(contests: ByServer, server: Player) -> Player {
  if contests.a.is_certain(:a) { server } else { server.other() }
}

// Whether the score is level, or is sure to be after the next contest.
pub spec fn stays_close(scoring: Scoring, a: Int, b: Int) -> Bool {
  a >= 0
    and b >= 0
    and (a == b
      or (a == b + 1 and scoring.odds(a + b).is_certain(:b))
      or (b == a + 1 and scoring.odds(a + b).is_certain(:a)))
}

// Whether a deadlock stands this way at `limit`. With a lead of one, it ends at its last contest.
spec fn is_fate(scoring: Scoring, standing: Standing, limit: Int) -> Bool {
  if scoring.finish.lead == 2 { return standing == :open }
  scoring.finish.lead == 1
    and limit == 2 * scoring.finish.target - 1
    and standing is :won(winner, :odd)
    and scoring.odds(limit - 1).is_certain(winner)
}

proof fn meets_its_fate(scoring: Scoring, standing: Standing, a: Int, b: Int, limit: Int) {
  require is_deadlocked(scoring), is_fate(scoring, standing, limit), stays_close(scoring, a, b)
  require scoring.finish.lead == 2 or a + b < limit
  claim scoring.weight(standing, a, b, limit) == scoring.total(a + b, limit)
  claim scoring.total(a + b, limit) > 0
  decreases limit - a - b

  if a + b < (if scoring.finish.lead == 1 { limit - 1 } else { limit }) {
    if scoring.odds(a + b).is_certain(:a) {
      meets_its_fate(scoring, standing, a + 1, b, limit)
    } else {
      meets_its_fate(scoring, standing, a, b + 1, limit)
    }
  }
}

pub proof fn never_ends(scoring: Scoring) {
  require is_deadlocked(scoring),
    scoring.finish.lead == 2,
    stays_close(scoring, scoring.from.0, scoring.from.1)
  claim scoring.sticks_at(scoring.next_deuce())

  prove every limit: Number { scoring.is_sure(:open, limit.value) } by {
    meets_its_fate(scoring, :open, scoring.from.0, scoring.from.1, limit.value)
  }
}

pub spec fn are_deadlocked(point_odds: ByServer, game_odds: ByServer) -> Bool {
  point_odds.is_playable()
    and point_odds.is_deadlock()
    and game_odds.is_playable()
    and game_odds.is_deadlock()
}

// A set that takes a lead of two gets stuck at its tie.
pub proof fn set_sticks(
  point_odds: ByServer,
  game_odds: ByServer,
  rules: SetRules,
  opener: Player,
  set_number: Size,
  from: Score,
) {
  require are_deadlocked(point_odds, game_odds), rules.decider is not :deciding_game
  require stays_close(
    rulebook.games_of_set(game_odds, rules, opener, from.value()),
    from.a.value(),
    from.b.value(),
  )
  require rules.decider is :advantage or max(from.a.value(), from.b.value()) <= rules.race.tie_at
  claim rulebook.sticks_at(
    point_odds,
    game_odds,
    rules,
    opener,
    Stuck.in_set(set_number, rules, from),
    from.value(),
  )

  set = rulebook.games_of_set(game_odds, rules, opener, from.value())
  if rules.decider is :tiebreak(target) {
    meets_its_fate(set, :open, from.a.value(), from.b.value(), 2 * rules.race.tie_at)
    never_ends(
      rulebook.tiebreak(point_odds, target, rulebook.tiebreak_server(rules, opener), (0, 0))
    )
  } else {
    never_ends(set)  // With no tiebreak, it's the games that go on forever.
  }
}

// One that doesn't goes to the deciding game, which its opener serves.
pub proof fn set_is_decided(
  point_odds: ByServer,
  game_odds: ByServer,
  rules: SetRules,
  opener: Player,
  from: (Int, Int),
) {
  require are_deadlocked(point_odds, game_odds), rules.decider is :deciding_game
  require stays_close(rulebook.games_of_set(game_odds, rules, opener, from), from.0, from.1)
  require max(from.0, from.1) < rules.race.target

  spec set = rulebook.games_of_set(game_odds, rules, opener, from)
  claim set.is_sure_to_give(sure_winner(game_odds, opener), :odd)

  limit = Number { value: 2 * rules.race.target - 1 }
  meets_its_fate(set, :won(sure_winner(game_odds, opener), :odd), from.0, from.1, limit.value)
}

// The players open those sets in turn, and so they win them in turn, up to the final set.
pub proof fn final_set_sticks(
  point_odds: ByServer,
  game_odds: ByServer,
  rules: Rules,
  a: Int,
  b: Int,
  opener: Player,
) {
  require are_deadlocked(point_odds, game_odds), rules.final_set.decider is not :deciding_game
  require a + b == rules.best_of - 1 or rules.set.decider is :deciding_game
  require a >= 0, b >= 0, a + b < rules.best_of
  require a == b or (if sure_winner(game_odds, opener) == :a { b == a + 1 } else { a == b + 1 })

  spec stuck = Stuck.in_set(rules.best_of, rules.final_set)
  claim rulebook.gets_stuck(point_odds, game_odds, rules, stuck, a, b, opener)

  decreases rules.best_of - a - b

  if a + b == rules.best_of - 1 {
    set_sticks(point_odds, game_odds, rules.final_set, opener, rules.best_of, love_all)
  } else {
    set_is_decided(point_odds, game_odds, rules.set, opener, (0, 0))
    if sure_winner(game_odds, opener) == :a {
      final_set_sticks(point_odds, game_odds, rules, a + 1, b, opener.other())
    } else {
      final_set_sticks(point_odds, game_odds, rules, a, b + 1, opener.other())
    }
  }
}

proof fn deadlock_gets_stuck(
  point_odds: ByServer,
  game_odds: ByServer,
  rules: Rules,
  first: Player,
) {
  spec sticks_at_once = rules.best_of > 1 and rules.set.decider is not :deciding_game
  claim if are_deadlocked(point_odds, game_odds) and sticks_at_once {
    rulebook.gets_stuck(point_odds, game_odds, rules, Stuck.in_set(1, rules.set), 0, 0, first)
  }

  claim if are_deadlocked(point_odds, game_odds)
      and not sticks_at_once
      and rules.final_set.decider is not :deciding_game {
    rulebook.gets_stuck(
      point_odds,
      game_odds,
      rules,
      Stuck.in_set(rules.best_of, rules.final_set),
      0,
      0,
      first,
    )
  }

  if are_deadlocked(point_odds, game_odds) {
    if sticks_at_once {
      set_sticks(point_odds, game_odds, rules.set, first, 1, love_all)
    } else if rules.final_set.decider is not :deciding_game {
      final_set_sticks(point_odds, game_odds, rules, 0, 0, first)
    }
  }
}
