// The rules of tennis, in the spec's words, for claims. Points make games, and games make sets.
// None of this runs, and the code that it judges mustn't share it.
import ./board { Board }
import ./matches { Sets, Stuck }
import ./odds { Odds, Player }
import ./race { Outcome, Parity }
import ./rules { GameRules, Rules, SetRules }
import ./score { Score }
import ./scoring { Finish, Scoring, Tiebreak }
import ./serving { ByServer, Rotation, Serving }

// One player serves every point of a game.
pub spec fn game(
  point_odds: ByServer,
  rules: GameRules,
  server: Player,
  from: (Int, Int),
) -> Scoring {
  Scoring {
    target: rules.target,
    lead: rules.lead,
    serving: Serving { first: server, rotation: :same_server, contests: point_odds },
    from,
  }
}

// Whether these are the exact odds of a game on each player's serve.
pub spec fn are_games(point_odds: ByServer, rules: GameRules, game_odds: ByServer) -> Bool {
  game(point_odds, rules, :a, (0, 0)).gives_odds(game_odds.a)
    and game(point_odds, rules, :b, (0, 0)).gives_odds(game_odds.b)
}

// A tiebreak takes a lead of two, and serve changes after its first point and then every two.
pub spec fn tiebreak(
  point_odds: ByServer,
  target: Int,
  first: Player,
  from: (Int, Int),
) -> Scoring {
  Scoring {
    target,
    lead: 2,
    serving: Serving { first, rotation: :tiebreak, contests: point_odds },
    from,
  }
}

// The games of a set, without its tiebreak. The server alternates by game.
pub spec fn games_of_set(
  game_odds: ByServer,
  rules: SetRules,
  opener: Player,
  from: (Int, Int),
) -> Scoring {
  Scoring {
    target: rules.race.target,
    lead: if rules.decider is :deciding_game { 1 } else { 2 },
    serving: Serving { first: opener, rotation: :alternate, contests: game_odds },
    from,
  }
}

// Whoever would have served the next game serves first in the tiebreak.
pub spec fn tiebreak_server(rules: SetRules, opener: Player) -> Player {
  Rotation.alternate.umpires_server(opener, 2 * rules.race.tie_at)
}

// Whether these are the exact chances of a set, given those of a point and a game.
pub spec fn is_set(
  point_odds: ByServer,
  game_odds: ByServer,
  rules: SetRules,
  opener: Player,
  outcome: Outcome,
  from: (Int, Int),
) -> Bool {
  set = games_of_set(game_odds, rules, opener, from)
  :tiebreak(target) = rules.decider else return set.gives(outcome)
  any odds: Odds {
    tiebreak(point_odds, target, tiebreak_server(rules, opener), (0, 0)).gives_odds(odds)
      and Scoring { ..set, tiebreak: Tiebreak { at: rules.race.tie_at, odds } }.gives(outcome)
  }
}

// Whether a set is sure to reach this tie, and never to end.
pub spec fn sticks_at(
  point_odds: ByServer,
  game_odds: ByServer,
  rules: SetRules,
  opener: Player,
  stuck: Stuck,
  from: (Int, Int),
) -> Bool {
  set = games_of_set(game_odds, rules, opener, from)
  :tiebreak(target) = rules.decider
    else return stuck.tiebreak_points_each is none and set.sticks_at(stuck.games_each.value())
  stuck.games_each.value() == rules.race.tie_at
    and set.is_sure_to_reach(stuck.games_each.value())
    and stuck.tiebreak_points_each is some(tie)
    and tiebreak(point_odds, target, tiebreak_server(rules, opener), (0, 0)).sticks_at(tie.value())
}

// The final set is the last one that could be played.
pub spec fn set_after(rules: Rules, earlier: Int) -> SetRules {
  if earlier == rules.best_of - 1 { rules.final_set } else { rules.set }
}

// Whether a match at `a`-`b` in sets is sure to go on to the set that's named, and to stick there.
pub spec fn gets_stuck(
  point_odds: ByServer,
  game_odds: ByServer,
  rules: Rules,
  stuck: Stuck,
  a: Int,
  b: Int,
  opener: Player,
) -> Bool {
  decreases stuck.set_number - a - b

  if 2 * max(a, b) > rules.best_of or a + b >= stuck.set_number { return false }
  set = set_after(rules, a + b)
  if a + b + 1 == stuck.set_number {
    return sticks_at(point_odds, game_odds, set, opener, stuck, (0, 0))
  }

  // This set is sure to end one way, with no tiebreak, and the match goes on from there.
  set.decider is not :tiebreak(_) and any winner: Player {
    any length: Parity {
      games_of_set(game_odds, set, opener, (0, 0)).is_sure_to_give(winner, length)
        and gets_stuck(
          point_odds,
          game_odds,
          rules,
          stuck,
          if winner == :a { a + 1 } else { a },
          if winner == :b { b + 1 } else { b },
          if length == :even { opener } else { opener.other() },
        )
    }
  }
}

// Whether a match at `a`-`b` in sets is sure to end, with this champion.
pub spec fn is_sure_to_win(
  game_odds: ByServer,
  rules: Rules,
  champion: Player,
  a: Int,
  b: Int,
  opener: Player,
) -> Bool {
  decreases rules.best_of - a - b

  if 2 * max(a, b) > rules.best_of { return (champion == :a) == (a > b) }
  set = set_after(rules, a + b)
  set.decider is not :tiebreak(_) and any winner: Player {
    any length: Parity {
      games_of_set(game_odds, set, opener, (0, 0)).is_sure_to_give(winner, length)
        and is_sure_to_win(
          game_odds,
          rules,
          champion,
          if winner == :a { a + 1 } else { a },
          if winner == :b { b + 1 } else { b },
          if length == :even { opener } else { opener.other() },
        )
    }
  }
}

pub spec fn set_finish(rules: SetRules) -> Finish {
  Finish {
    target: rules.race.target,
    lead: if rules.decider is :deciding_game { 1 } else { 2 },
    tiebreak_at: if rules.decider is :tiebreak(_) { rules.race.tie_at } else { none },
  }
}

pub spec fn sets_won(sets: [Score], player: Player) -> Int {
  if player == :a {
    sets.count(games => games.a.value() > games.b.value())
  } else {
    sets.count(games => games.b.value() > games.a.value())
  }
}

// Whether a match can begin with these finished sets, and still go on.
pub spec fn can_go_on_after(rules: Rules, sets: [Score]) -> Bool {
  2 * max(sets_won(sets, :a), sets_won(sets, :b)) < rules.best_of
    and every at, games in sets { set_finish(set_after(rules, at)).can_end_at(games.value()) }
}

// Whether it can go on to these games in its next set, and that set isn't over.
pub spec fn can_be_in_set(rules: Rules, finished: [Score], games: Score) -> Bool {
  can_go_on_after(rules, finished)
    and set_finish(set_after(rules, finished.size)).can_be_open_at(games.value())
}

// The target of the tiebreak that's being played, if one is.
pub spec fn tiebreak_target(rules: Rules, board: Board) -> Int? {
  set = set_after(rules, board.finished.size)
  :tiebreak(target) = set.decider else return none
  if board.games.value() == (set.race.tie_at, set.race.tie_at) { target } else { none }
}

// The finish of the game or the tiebreak that's being played.
pub spec fn game_finish(rules: Rules, board: Board) -> Finish {
  if tiebreak_target(rules, board) is some(target) { return Finish { target, lead: 2 } }
  Finish { target: rules.game.target, lead: rules.game.lead }
}

// Whether play can reach this board, and the match isn't over there.
pub spec fn is_live(rules: Rules, board: Board) -> Bool {
  can_be_in_set(rules, board.finished, board.games)
    and game_finish(rules, board).can_be_open_at(board.points.value())
}

pub spec fn plus_one(score: Score, winner: Player) -> (Int, Int) {
  (a, b) = score.value()
  if winner == :a { (a + 1, b) } else { (a, b + 1) }
}

// Whether this is where the match stands once `winner` has won the next point. It's none if that
// point wins them the match.
pub spec fn is_after_point(rules: Rules, board: Board, winner: Player, after: Board?) -> Bool {
  points = plus_one(board.points, winner)
  games = plus_one(board.games, winner)
  ends_game = game_finish(rules, board).is_over(points.0, points.1)
  ends_set =
    ends_game and set_finish(set_after(rules, board.finished.size)).is_over(games.0, games.1)
  ends_match = ends_set and 2 * (sets_won(board.finished, winner) + 1) > rules.best_of
  next = after else return ends_match
  played = board.finished.size
  if ends_set {
    not ends_match
      and next.finished.size == played + 1
      and next.finished[..played] == board.finished
      and next.finished[played].value() == games
      and next.games.value() == (0, 0)
      and next.points.value() == (0, 0)
  } else {
    next.finished == board.finished
      and next.games.value() == (if ends_game { games } else { board.games.value() })
      and next.points.value() == (if ends_game { (0, 0) } else { points })
  }
}

pub spec fn games_in(sets: [Score]) -> Int { sets.sum(games => games.a.value() + games.b.value()) }

// The server alternates by game from the start of the match, and a tiebreak counts as one game.
pub spec fn current_opener(board: Board, first_server: Player) -> Player {
  Rotation.alternate.umpires_server(first_server, games_in(board.finished))
}

pub spec fn next_server(rules: Rules, board: Board, first_server: Player) -> Player {
  games = games_in(board.finished) + board.games.a.value() + board.games.b.value()
  starter = Rotation.alternate.umpires_server(first_server, games)
  if tiebreak_target(rules, board) is none { return starter }
  Rotation.tiebreak.umpires_server(starter, board.points.a.value() + board.points.b.value())
}

// Whether the current set is sure to end this way, if a game that's under way goes as a new one
// would.
pub spec fn is_sure_to_finish(
  point_odds: ByServer,
  game_odds: ByServer,
  rules: Rules,
  board: Board,
  opener: Player,
  winner: Player,
  length: Parity,
) -> Bool {
  set = set_after(rules, board.finished.size)
  if tiebreak_target(rules, board) is some(target) {
    rest = tiebreak(point_odds, target, tiebreak_server(set, opener), board.points.value())
    return length == :odd
      and (rest.is_sure_to_give(winner, :even) or rest.is_sure_to_give(winner, :odd))
  }

  rest = games_of_set(game_odds, set, opener, board.games.value())
  if set.decider is :tiebreak(_) {
    rest.is_sure(:won(winner, length), 2 * set.race.tie_at)
  } else {
    rest.is_sure_to_give(winner, length)
  }
}

// Whether it's sure to stick at this tie, on the same condition.
pub spec fn current_set_sticks(
  point_odds: ByServer,
  game_odds: ByServer,
  rules: Rules,
  board: Board,
  opener: Player,
  stuck: Stuck,
) -> Bool {
  set = set_after(rules, board.finished.size)
  if stuck.set_number != board.finished.size + 1 { return false }
  target = tiebreak_target(rules, board)
    else return sticks_at(point_odds, game_odds, set, opener, stuck, board.games.value())
  stuck.games_each.value() == set.race.tie_at
    and stuck.tiebreak_points_each is some(tie)
    and tiebreak(point_odds, target, tiebreak_server(set, opener), board.points.value())
      .sticks_at(tie.value())
}

// The game or the tiebreak that's being played, from its points.
pub spec fn current_game(
  point_odds: ByServer,
  rules: Rules,
  board: Board,
  first_server: Player,
) -> Scoring {
  if tiebreak_target(rules, board) is some(target) {
    set = set_after(rules, board.finished.size)
    tiebreak(
      point_odds,
      target,
      tiebreak_server(set, current_opener(board, first_server)),
      board.points.value(),
    )
  } else {
    game(point_odds, rules.game, next_server(rules, board, first_server), board.points.value())
  }
}

// Whether these are the current game's exact odds, and it's sure to go as a new one would.
pub spec fn goes_as_new(
  point_odds: ByServer,
  game_odds: ByServer,
  rules: Rules,
  board: Board,
  first_server: Player,
  odds: Odds,
) -> Bool {
  new_game = if next_server(rules, board, first_server) == :a { game_odds.a } else { game_odds.b }
  current_game(point_odds, rules, board, first_server).gives_odds(odds)
    and ((odds.is_all_for(:a) and new_game.is_all_for(:a))
      or (odds.is_all_for(:b) and new_game.is_all_for(:b)))
}

// The score in sets once this player has won the current one.
pub spec fn sets_after(board: Board, winner: Player) -> (Int, Int) {
  (a, b) = (sets_won(board.finished, :a), sets_won(board.finished, :b))
  if winner == :a { (a + 1, b) } else { (a, b + 1) }
}

// Whether a match is sure to go on from this board to the tie that's named, and to stick there.
pub spec fn gets_stuck_from(
  point_odds: ByServer,
  game_odds: ByServer,
  rules: Rules,
  board: Board,
  first_server: Player,
  stuck: Stuck,
) -> Bool {
  opener = current_opener(board, first_server)
  (tiebreak_target(rules, board) is not none or any odds: Odds {
    goes_as_new(point_odds, game_odds, rules, board, first_server, odds)
  })
    and (current_set_sticks(point_odds, game_odds, rules, board, opener, stuck)
      or any winner: Player {
        any length: Parity {
          (a, b) = sets_after(board, winner)
          next = if length == :even { opener } else { opener.other() }
          is_sure_to_finish(point_odds, game_odds, rules, board, opener, winner, length)
            and gets_stuck(point_odds, game_odds, rules, stuck, a, b, next)
        }
      })
}

// Whether these are the exact chances of a set from the end of a game, which may have finished it.
pub spec fn is_rest_of_set(
  point_odds: ByServer,
  game_odds: ByServer,
  rules: SetRules,
  opener: Player,
  outcome: Outcome,
  from: (Int, Int),
) -> Bool {
  if not set_finish(rules).can_end_at(from) {
    return is_set(point_odds, game_odds, rules, opener, outcome, from)
  }

  winner: Player = if from.0 > from.1 { :a } else { :b }
  length: Parity = if (from.0 + from.1) % 2 == 0 { :even } else { :odd }
  outcome.total_weight() > 0 and outcome.weight(winner, length) == outcome.total_weight()
}

// Whether these are the exact chances of the current set, given the odds of its current game.
pub spec fn is_current_set(
  point_odds: ByServer,
  game_odds: ByServer,
  rules: Rules,
  board: Board,
  opener: Player,
  this_game: Odds,
  outcome: Outcome,
) -> Bool {
  set = set_after(rules, board.finished.size)
  (a, b) = board.games.value()
  any won_by_a: Outcome {
    any won_by_b: Outcome {
      is_rest_of_set(point_odds, game_odds, set, opener, won_by_a, (a + 1, b))
        and is_rest_of_set(point_odds, game_odds, set, opener, won_by_b, (a, b + 1))
        and outcome.is_average(this_game, won_by_a, won_by_b)
    }
  }
}

// Whether these are the odds of winning, at either length.
pub spec fn adds_up_to(outcome: Outcome, odds: Odds) -> Bool {
  odds.total_weight() > 0
    and odds.weight(:a) == outcome.weight(:a, :even) + outcome.weight(:a, :odd)
    and odds.weight(:b) == outcome.weight(:b, :even) + outcome.weight(:b, :odd)
}

// Whether these are the exact odds of the match, given the chances of its current set.
pub spec fn is_current_match(
  point_odds: ByServer,
  game_odds: ByServer,
  rules: Rules,
  board: Board,
  opener: Player,
  this_set: Outcome,
  odds: Odds,
) -> Bool {
  if board.finished.size == rules.best_of - 1 { return adds_up_to(this_set, odds) }
  (a, b) = (sets_won(board.finished, :a), sets_won(board.finished, :b))
  odds.total_weight() > 0 and any sets: Sets {
    sets.best_of == rules.best_of
      and sets.set.follows(point_odds, game_odds, rules.set)
      and sets.final_set.follows(point_odds, game_odds, rules.final_set)
      and sets.set_leads_to(a, b, opener, this_set, odds)
  }
}
