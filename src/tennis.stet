// The odds of a game, a tiebreak and a set, from 0-0 or from any score at which it's still open.
import ./odds { Odds, Player }
import ./race { Count, Outcome, Race }
import ./rulebook
import ./rules { GameRules, SetRules }
import ./score { Score, love_all }
import ./serving { ByServer, Serving }

// Returns the odds of a game that this player serves.
pub fn game(
  point_odds: ByServer,
  rules: GameRules,
  server: Player,
  from: Score = love_all,
) -> Odds {
  claim if point_odds.is_playable() {
    rulebook.game(point_odds, rules, server, from.value()).gives_odds(result)
  }

  // A player has some chance in a game just if they have some in each of its points.
  claim every player: Player {
    (result.weight(player) > 0) == (point_odds.get(server).weight(player) > 0)
  }

  race = Race.to(rules.target)
  serving = Serving { first: server, rotation: :same_server, contests: point_odds }
  if rules.lead == 1 {
    return race.play_with_decider(serving, point_odds.get(server), from).odds()
  }

  outcome =
    race.play_with_deuce(serving, from) else panic("one player can win two points on one serve")
  outcome.odds()
}

// Returns the odds of a game on each player's serve.
pub fn game_by_server(point_odds: ByServer, rules: GameRules) -> ByServer {
  ByServer { a: game(point_odds, rules, :a), b: game(point_odds, rules, :b) }
}

// Returns the odds of a tiebreak that this player serves first in, or none if its deuce is endless.
pub fn tiebreak(
  point_odds: ByServer,
  target: Count,
  first: Player,
  from: Score = love_all,
) -> Odds? {
  claim if point_odds.is_playable() { (result is none) == rulebook.is_deadlock(point_odds) }
  claim if point_odds.is_playable() and result is some(odds) {
    rulebook.tiebreak(point_odds, target, first, from.value()).gives_odds(odds)
  }

  serving = Serving { first, rotation: :tiebreak, contests: point_odds }
  (try Race.to(target).play_with_deuce(serving, from)).odds()
}

// Returns the outcome of a set that this player serves first in, or none if its tie is endless.
//
// A tie only never ends if the server is sure to win every point, or to lose every one. From 0-0,
// the score is then level after each pair of games or points, so the set is sure to reach that tie.
pub fn set(
  point_odds: ByServer,
  game_odds: ByServer,
  rules: SetRules,
  opener: Player,
  from: Score = love_all,
) -> Outcome? {
  claim if point_odds.is_playable()
      and game_odds.is_playable()
      and rulebook.is_deadlock(game_odds) == rulebook.is_deadlock(point_odds) {
    (result is none) == (rulebook.is_deadlock(point_odds) and rules.decider is not :deciding_game)
  }

  claim if point_odds.is_playable() and game_odds.is_playable() and result is some(outcome) {
    rulebook.is_set(point_odds, game_odds, rules, opener, outcome, from.value())
  }

  serving = Serving { first: opener, rotation: :alternate, contests: game_odds }

  // The tie comes after an even number of games, so it's the opener's turn to serve. A tiebreak
  // counts as one game, and so whoever serves first in it receives first in the next set.
  match rules.decider {
    :advantage => rules.race.play_with_deuce(serving, from)
    :deciding_game => rules.race.play_with_decider(serving, game_odds.get(opener), from)
    :tiebreak(target) =>
      rules.race.play_with_decider(serving, try tiebreak(point_odds, target, opener), from)
  }
}
