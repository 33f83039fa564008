// Play from a live score when the server is sure to win every point, or to lose every one. Only
// then can a tie be endless, and a player who's ahead may never come to it.
//
// Nothing is left to chance. Counting from 0-0, each pair of contests has both servers, and so is
// split. Whoever leads once the current pair is over therefore wins, and if nobody does, play comes
// to its tie.
part proofs/deadlock

import ./board { Board }
import ./matches { Stuck, are_deadlocked, stays_close, sure_winner }
import ./odds { Player }
import ./race { Parity }
import ./rulebook
import ./rules { Rules }
import ./score { Score, love_all }
import ./scoring { Number, Scoring }
import ./serving { ByServer, Rotation, Serving }

fn winner_on_serve(contests: ByServer, server: Player) -> Player {
  if contests.get(server).a.is_zero() { :b } else { :a }
}

// Returns who leads once the current pair is over, if `next` wins the next contest.
fn leader_after_pair(score: Score, next: Player) -> Player? {
  if score.turn() % 2 == 0 { score.leader() } else { score.after(next).leader() }
}

// Returns who wins a race from this score, or none if it comes to its tie.
fn winner_before_tie(serving: Serving, from: Score) -> Player? {
  server = serving.rotation.server(serving.first, from.turn())
  leader_after_pair(from, winner_on_serve(serving.contests, server))
}

// Returns who wins the current set, and its length. Fails with Stuck if it never ends.
pub fn finish_set(
  point_odds: ByServer,
  game_odds: ByServer,
  rules: Rules,
  board: Board,
  opener: Player,
) -> (Player, Parity) {
  spec applies = are_deadlocked(point_odds, game_odds) and rulebook.is_live(rules, board)
  claim if applies and succeeds {
    rulebook.is_sure_to_finish(point_odds, game_odds, rules, board, opener, result.0, result.1)
  }

  claim if applies and fails Stuck(stuck) {
    rulebook.current_set_sticks(point_odds, game_odds, rules, board, opener, stuck)
  }

  proof tiebreak_has_fate(point_odds, game_odds, rules, board, opener)
  proof set_has_fate(point_odds, game_odds, rules, board, opener)
  set = board.set(rules)
  set_number = board.finished.size + 1
  if board.tiebreak(rules) is not none {
    serving = Serving { first: opener, rotation: :tiebreak, contests: point_odds }
    winner = winner_before_tie(serving, board.points)
      else fail Stuck.in_set(set_number, set, board.games, board.points)
    return (winner, :odd)
  }

  // A game goes the same way from any of its points.
  serving = Serving { first: opener, rotation: :alternate, contests: game_odds }
  wins_odd_games = winner_on_serve(game_odds, opener)
  if winner_before_tie(serving, board.games) is some(winner) {
    return (winner, if winner == wins_odd_games { :odd } else { :even })
  }

  if set.decider is not :deciding_game { fail Stuck.in_set(set_number, set, board.games) }
  (wins_odd_games, :odd)
}

// Returns who wins the match from `a`-`b` in sets, when `opener` is next to serve. Fails with Stuck
// if it never ends.
pub fn finish_match(game_odds: ByServer, rules: Rules, a: Size, b: Size, opener: Player) -> Player {
  claim every point_odds: ByServer {
    if are_deadlocked(point_odds, game_odds) and succeeds {
      rulebook.is_sure_to_win(game_odds, rules, result, a, b, opener)
    }
  } by {
    match_has_fate(point_odds, game_odds, rules, a, b, opener)
  }

  claim every point_odds: ByServer {
    if are_deadlocked(point_odds, game_odds) and fails Stuck(stuck) {
      rulebook.gets_stuck(point_odds, game_odds, rules, stuck, a, b, opener)
    }
  } by {
    match_has_fate(point_odds, game_odds, rules, a, b, opener)
  }

  if 2 * max(a, b) > rules.best_of {
    return if a > b { :a } else { :b }
  }

  if a + b < rules.best_of - 1 and rules.set.decider is not :deciding_game {
    fail Stuck.in_set(a + b + 1, rules.set)
  }

  // Each set before the final one goes to its deciding game, so those come in split pairs too.
  next = winner_on_serve(game_odds, opener)
  if leader_after_pair(Score.of(a, b), next) is some(leader) { return leader }
  if rules.final_set.decider is not :deciding_game {
    fail Stuck.in_set(rules.best_of, rules.final_set)
  }

  if (a + b) % 2 == 0 { next } else { next.other() }
}
