// The rules of tennis, in the spec's words, for claims. Points make games, and games make sets.
// None of this runs, and the code that it judges mustn't share it.
import ./odds { Odds, Player }
import ./race { Outcome }
import ./rules { GameRules, SetRules }
import ./scoring { Scoring, Tiebreak }
import ./serving { ByServer, Rotation, Serving }

// One player serves every point of a game.
pub spec fn game(points: ByServer, rules: GameRules, server: Player) -> Scoring {
  Scoring {
    target: rules.points,
    lead: rules.lead,
    serving: Serving { first: server, rotation: :same_server, contests: points },
  }
}

// Whether these are the exact odds of a game on each player's serve.
pub spec fn are_games(points: ByServer, rules: GameRules, games: ByServer) -> Bool {
  game(points, rules, :a).gives_odds(games.a) and game(points, rules, :b).gives_odds(games.b)
}

// A tiebreak takes a lead of two, and serve changes after its first point and then every two.
pub spec fn tiebreak(points: ByServer, target: Int, first: Player) -> Scoring {
  Scoring { target, lead: 2, serving: Serving { first, rotation: :tiebreak, contests: points } }
}

// The games of a set, without its tiebreak. The server alternates by game.
pub spec fn games_of_set(games: ByServer, rules: SetRules, opener: Player) -> Scoring {
  Scoring {
    target: rules.games.target,
    lead: if rules.decider is :deciding_game { 1 } else { 2 },
    serving: Serving { first: opener, rotation: :alternate, contests: games },
  }
}

// Whoever would have served the next game serves first in the tiebreak.
pub spec fn tiebreak_server(rules: SetRules, opener: Player) -> Player {
  Rotation.alternate.umpires_server(opener, 2 * rules.games.tie_at)
}

// Whether these are the exact chances of a set, given those of a point and a game.
pub spec fn is_set(
  points: ByServer,
  games: ByServer,
  rules: SetRules,
  opener: Player,
  outcome: Outcome,
) -> Bool {
  set = games_of_set(games, rules, opener)
  :tiebreak(target) = rules.decider else return set.gives(outcome)
  any odds: Odds {
    tiebreak(points, target, tiebreak_server(rules, opener)).gives_odds(odds)
      and Scoring { ..set, tiebreak: Tiebreak { at: rules.games.tie_at, odds } }.gives(outcome)
  }
}
