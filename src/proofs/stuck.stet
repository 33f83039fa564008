// Lemmas about a deadlock, in which the server is sure to win, or sure to lose. Every pair of
// contests is then split, so the score keeps coming back to level.
part of matches

pub spec fn is_deadlocked(rules: Scoring) -> Bool {
  rules.serving.contests.is_playable()
    and rules.serving.contests.is_deadlock()
    and rules.serving.rotation != :same_server
    and rules.tiebreak is none
    and rules.target >= 1
}

pub spec fn sure_winner(contests: ByServer, server: Player) -> Player {
  if contests.a.is_certain(:a) { server } else { server.other() }
}

// Whether the score is level, or is sure to be after the next contest.
pub spec fn stays_close(rules: Scoring, a: Int, b: Int) -> Bool {
  a >= 0
    and b >= 0
    and (a == b
      or (a == b + 1 and rules.odds(a + b).is_certain(:b))
      or (b == a + 1 and rules.odds(a + b).is_certain(:a)))
}

// Whether a deadlock stands this way at `limit`. With a lead of one, it ends at its last contest.
spec fn is_fate(rules: Scoring, standing: Standing, limit: Int) -> Bool {
  if rules.lead == 2 { return standing == :open }
  rules.lead == 1
    and limit == 2 * rules.target - 1
    and standing is :won(winner, :odd)
    and rules.odds(limit - 1).is_certain(winner)
}

proof fn meets_its_fate(rules: Scoring, standing: Standing, a: Int, b: Int, limit: Int) {
  require is_deadlocked(rules), is_fate(rules, standing, limit), stays_close(rules, a, b)
  require rules.lead == 2 or a + b < limit
  claim rules.weight(standing, a, b, limit) == rules.total(a + b, limit)
  claim rules.total(a + b, limit) > 0
  decreases limit - a - b

  if a + b < (if rules.lead == 1 { limit - 1 } else { limit }) {
    if rules.odds(a + b).is_certain(:a) {
      meets_its_fate(rules, standing, a + 1, b, limit)
    } else {
      meets_its_fate(rules, standing, a, b + 1, limit)
    }
  }
}

pub proof fn never_ends(rules: Scoring) {
  require is_deadlocked(rules), rules.lead == 2, stays_close(rules, rules.from.0, rules.from.1)
  claim rules.sticks_at(rules.next_deuce())

  prove every limit: Number { rules.is_sure(:open, limit.value) } by {
    meets_its_fate(rules, :open, rules.from.0, rules.from.1, limit.value)
  }
}

pub spec fn are_deadlocked(points: ByServer, games: ByServer) -> Bool {
  points.is_playable() and points.is_deadlock() and games.is_playable() and games.is_deadlock()
}

// A set that takes a lead of two gets stuck at its tie.
pub proof fn set_sticks(
  points: ByServer,
  games: ByServer,
  rules: SetRules,
  opener: Player,
  set_number: Size,
  from: Score,
) {
  require are_deadlocked(points, games), rules.decider is not :deciding_game
  require stays_close(
    rulebook.games_of_set(games, rules, opener, from.value()),
    from.a.value(),
    from.b.value(),
  )
  require rules.decider is :advantage or max(from.a.value(), from.b.value()) <= rules.games.tie_at
  claim rulebook.sticks_at(
    points,
    games,
    rules,
    opener,
    Stuck.in_set(set_number, rules, from),
    from.value(),
  )

  set = rulebook.games_of_set(games, rules, opener, from.value())
  if rules.decider is :tiebreak(target) {
    meets_its_fate(set, :open, from.a.value(), from.b.value(), 2 * rules.games.tie_at)
    never_ends(rulebook.tiebreak(points, target, rulebook.tiebreak_server(rules, opener), (0, 0)))
  } else {
    never_ends(set)  // With no tiebreak, it's the games that go on forever.
  }
}

// One that doesn't goes to the deciding game, which its opener serves.
pub proof fn set_is_decided(
  points: ByServer,
  games: ByServer,
  rules: SetRules,
  opener: Player,
  from: (Int, Int),
) {
  require are_deadlocked(points, games), rules.decider is :deciding_game
  require stays_close(rulebook.games_of_set(games, rules, opener, from), from.0, from.1)
  require max(from.0, from.1) < rules.games.target

  spec set = rulebook.games_of_set(games, rules, opener, from)
  claim set.is_sure_to_give(sure_winner(games, opener), :odd)

  limit = Number { value: 2 * rules.games.target - 1 }
  meets_its_fate(set, :won(sure_winner(games, opener), :odd), from.0, from.1, limit.value)
}

// The players open those sets in turn, and so they win them in turn, up to the final set.
pub proof fn final_set_sticks(
  points: ByServer,
  games: ByServer,
  rules: Rules,
  a: Int,
  b: Int,
  opener: Player,
) {
  require are_deadlocked(points, games), rules.final_set.decider is not :deciding_game
  require a + b == rules.best_of - 1 or rules.set.decider is :deciding_game
  require a >= 0, b >= 0, a + b < rules.best_of
  require a == b or (if sure_winner(games, opener) == :a { b == a + 1 } else { a == b + 1 })

  spec stuck = Stuck.in_set(rules.best_of, rules.final_set)
  claim rulebook.gets_stuck(points, games, rules, stuck, a, b, opener)

  decreases rules.best_of - a - b

  if a + b == rules.best_of - 1 {
    set_sticks(points, games, rules.final_set, opener, rules.best_of, love_all)
  } else {
    set_is_decided(points, games, rules.set, opener, (0, 0))
    if sure_winner(games, opener) == :a {
      final_set_sticks(points, games, rules, a + 1, b, opener.other())
    } else {
      final_set_sticks(points, games, rules, a, b + 1, opener.other())
    }
  }
}

proof fn deadlock_gets_stuck(points: ByServer, games: ByServer, rules: Rules, first: Player) {
  spec sticks_at_once = rules.best_of > 1 and rules.set.decider is not :deciding_game
  claim if are_deadlocked(points, games) and sticks_at_once {
    rulebook.gets_stuck(points, games, rules, Stuck.in_set(1, rules.set), 0, 0, first)
  }

  claim if are_deadlocked(points, games)
      and not sticks_at_once
      and rules.final_set.decider is not :deciding_game {
    rulebook.gets_stuck(
      points,
      games,
      rules,
      Stuck.in_set(rules.best_of, rules.final_set),
      0,
      0,
      first,
    )
  }

  if are_deadlocked(points, games) {
    if sticks_at_once {
      set_sticks(points, games, rules.set, first, 1, love_all)
    } else if rules.final_set.decider is not :deciding_game {
      final_set_sticks(points, games, rules, 0, 0, first)
    }
  }
}
