// The rules of tennis, in the spec's words, for claims. Points make games, and games make sets.
// None of this runs, and the code that it judges mustn't share it.
import ./matches { Stuck }
import ./odds { Odds, Player }
import ./race { Outcome, Parity }
import ./rules { GameRules, Rules, SetRules }
import ./scoring { Scoring, Tiebreak }
import ./serving { ByServer, Rotation, Serving }

// One player serves every point of a game.
pub spec fn game(points: ByServer, rules: GameRules, server: Player, from: (Int, Int)) -> Scoring {
  Scoring {
    target: rules.points,
    lead: rules.lead,
    serving: Serving { first: server, rotation: :same_server, contests: points },
    from,
  }
}

// Whether these are the exact odds of a game on each player's serve.
pub spec fn are_games(points: ByServer, rules: GameRules, games: ByServer) -> Bool {
  game(points, rules, :a, (0, 0)).gives_odds(games.a)
    and game(points, rules, :b, (0, 0)).gives_odds(games.b)
}

// A tiebreak takes a lead of two, and serve changes after its first point and then every two.
pub spec fn tiebreak(points: ByServer, target: Int, first: Player, from: (Int, Int)) -> Scoring {
  Scoring {
    target,
    lead: 2,
    serving: Serving { first, rotation: :tiebreak, contests: points },
    from,
  }
}

// The games of a set, without its tiebreak. The server alternates by game.
pub spec fn games_of_set(
  games: ByServer,
  rules: SetRules,
  opener: Player,
  from: (Int, Int),
) -> Scoring {
  Scoring {
    target: rules.games.target,
    lead: if rules.decider is :deciding_game { 1 } else { 2 },
    serving: Serving { first: opener, rotation: :alternate, contests: games },
    from,
  }
}

// Whoever would have served the next game serves first in the tiebreak.
pub spec fn tiebreak_server(rules: SetRules, opener: Player) -> Player {
  Rotation.alternate.umpires_server(opener, 2 * rules.games.tie_at)
}

// Whether these are the exact chances of a set, given those of a point and a game.
pub spec fn is_set(
  points: ByServer,
  games: ByServer,
  rules: SetRules,
  opener: Player,
  outcome: Outcome,
  from: (Int, Int),
) -> Bool {
  set = games_of_set(games, rules, opener, from)
  :tiebreak(target) = rules.decider else return set.gives(outcome)
  any odds: Odds {
    tiebreak(points, target, tiebreak_server(rules, opener), (0, 0)).gives_odds(odds)
      and Scoring { ..set, tiebreak: Tiebreak { at: rules.games.tie_at, odds } }.gives(outcome)
  }
}

// Whether a set is sure to reach this tie, and never to end.
pub spec fn sticks_at(
  points: ByServer,
  games: ByServer,
  rules: SetRules,
  opener: Player,
  stuck: Stuck,
) -> Bool {
  set = games_of_set(games, rules, opener, (0, 0))
  :tiebreak(target) =
    rules.decider else return stuck.tiebreak_points is none and set.sticks_at(stuck.games.value())
  stuck.games.value() == rules.games.tie_at
    and set.is_sure_to_reach(stuck.games.value())
    and stuck.tiebreak_points is some(tie)
    and tiebreak(points, target, tiebreak_server(rules, opener), (0, 0)).sticks_at(tie.value())
}

// Whether a match at `a`-`b` in sets is sure to go on to the set that's named, and to stick there.
pub spec fn gets_stuck(
  points: ByServer,
  games: ByServer,
  rules: Rules,
  stuck: Stuck,
  a: Int,
  b: Int,
  opener: Player,
) -> Bool {
  decreases stuck.set_number - a - b

  if 2 * max(a, b) > rules.best_of or a + b >= stuck.set_number { return false }
  set = if a + b == rules.best_of - 1 { rules.final_set } else { rules.set }
  if a + b + 1 == stuck.set_number { return sticks_at(points, games, set, opener, stuck) }

  // This set is sure to end one way, with no tiebreak, and the match goes on from there.
  set.decider is not :tiebreak(_) and any winner: Player {
    any length: Parity {
      games_of_set(games, set, opener, (0, 0)).is_sure_to_give(winner, length)
        and gets_stuck(
          points,
          games,
          rules,
          stuck,
          if winner == :a { a + 1 } else { a },
          if winner == :b { b + 1 } else { b },
          if length == :even { opener } else { opener.other() },
        )
    }
  }
}
