// The odds of a game, a tiebreak and a set, from 0-0 or from any score at which it's still open.
import ./odds { Odds, Player }
import ./race { Count, Outcome, Race }
import ./rulebook
import ./rules { GameRules, SetRules }
import ./score { Score, love_all }
import ./serving { ByServer, Serving }

// Returns the odds of a game that this player serves.
pub fn game(points: ByServer, rules: GameRules, server: Player, from: Score = love_all) -> Odds {
  claim if points.is_playable() {
    rulebook.game(points, rules, server, from.value()).gives_odds(result)
  }

  // A player has some chance in a game just if they have some in each of its points.
  claim every player: Player {
    (result.weight(player) > 0) == (points.get(server).weight(player) > 0)
  }

  race = Race.to(rules.points)
  serving = Serving { first: server, rotation: :same_server, contests: points }
  if rules.lead == 1 {
    return race.play_with_decider(serving, points.get(server), from).odds()
  }

  outcome =
    race.play_with_deuce(serving, from) else panic("one player can win two points on one serve")
  outcome.odds()
}

// Returns the odds of a tiebreak that this player serves first in, or none if its deuce is endless.
pub fn tiebreak(points: ByServer, target: Count, first: Player, from: Score = love_all) -> Odds? {
  claim if points.is_playable() { (result is none) == points.is_deadlock() }
  claim if points.is_playable() and result is some(odds) {
    rulebook.tiebreak(points, target, first, from.value()).gives_odds(odds)
  }

  serving = Serving { first, rotation: :tiebreak, contests: points }
  (try Race.to(target).play_with_deuce(serving, from)).odds()
}

// Returns the outcome of a set that this player serves first in, or none if its tie is endless.
//
// A tie only never ends if the server is sure to win every point, or to lose every one. From 0-0,
// the score is then level after each pair of games or points, so the set is sure to reach that tie.
pub fn set(
  points: ByServer,
  games: ByServer,
  rules: SetRules,
  opener: Player,
  from: Score = love_all,
) -> Outcome? {
  claim if points.is_playable()
      and games.is_playable()
      and games.is_deadlock() == points.is_deadlock() {
    (result is none) == (points.is_deadlock() and rules.decider is not :deciding_game)
  }

  claim if points.is_playable() and games.is_playable() and result is some(outcome) {
    rulebook.is_set(points, games, rules, opener, outcome, from.value())
  }

  serving = Serving { first: opener, rotation: :alternate, contests: games }

  // The tie comes after an even number of games, so it's the opener's turn to serve. A tiebreak
  // counts as one game, and so whoever serves first in it receives first in the next set.
  match rules.decider {
    :advantage => rules.games.play_with_deuce(serving, from)
    :deciding_game => rules.games.play_with_decider(serving, games.get(opener), from)
    :tiebreak(target) =>
      rules.games.play_with_decider(serving, try tiebreak(points, target, opener), from)
  }
}
