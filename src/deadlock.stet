// A deadlock is when the server is sure to win every point, or to lose every one. Only then can a
// tie be endless, though a player who's ahead may never come to it. This finds a deadlock, and says
// who wins it or where it gets stuck.
//
// Nothing is left to chance. Counting from 0-0, each pair of contests has both servers, and so is
// split. Whoever leads once the current pair is over therefore wins, and if nobody does, play comes
// to its tie.
part proofs/deadlock

import big { Nat }
import ./board { Board }
import ./live { LiveForecast }
import ./matches { next_opener }
import ./odds { Odds, Player }
import ./race { Parity }
import ./rulebook
import ./rules { Rules, SetRules }
import ./score { Score, love_all }
import ./scoring { Number, Scoring, Standing }
import ./serving { ByServer, Serving }
import ./tennis

pub type Deadlock = server_always_wins | server_always_loses

// Returns none unless these odds make a deadlock.
pub fn Deadlock.of(point_odds: ByServer) -> Deadlock? {
  claim (result is not none) == rulebook.is_deadlock(point_odds)

  a_serving = point_odds.get(:a)
  b_serving = point_odds.get(:b)
  if a_serving.b.is_zero() and b_serving.a.is_zero() { return :server_always_wins }
  if a_serving.a.is_zero() and b_serving.b.is_zero() { return :server_always_loses }
  none
}

// Whether the deadlock holds for games as well as points, so that who serves settles each of them.
pub spec fn serve_decides_all(point_odds: ByServer, game_odds: ByServer) -> Bool {
  point_odds.is_playable()
    and rulebook.is_deadlock(point_odds)
    and game_odds.is_playable()
    and rulebook.is_deadlock(game_odds)
}

// The tie that never ends, by what each player has there. Sets count from 1.
pub data Stuck { set_number: Size, games_each: Nat, tiebreak_points_each: Nat? }

// Returns the set's first deuce from these games on, and from these points of its tiebreak.
fn Stuck.in_set(
  set_number: Size,
  rules: SetRules,
  games: Score = love_all,
  points: Score = love_all,
) -> Stuck {
  tiebreak_points: Nat? = if rules.decider is :tiebreak(target) {
    points.next_tie(target - 1)
  } else {
    none
  }

  Stuck {
    set_number,
    games_each: games.next_tie(rules.race.tie_at),
    tiebreak_points_each: tiebreak_points,
  }
}

// Returns where a deadlock gets stuck from 0-0, if one of its sets takes a lead of two.
pub fn Stuck.from_start(rules: Rules) -> Stuck {
  if rules.first_set().decider is not :deciding_game { return Stuck.in_set(1, rules.first_set()) }

  // The players win the earlier sets in turn, so the match is sure to get this far.
  Stuck.in_set(rules.best_of, rules.final_set)
}

fn winner_on_serve(contests: ByServer, server: Player) -> Player {
  if contests.get(server).a.is_zero() { :b } else { :a }
}

// Returns who leads once the current pair is over, if `next` wins the next contest.
fn leader_after_pair(score: Score, next: Player) -> Player? {
  if score.turn() % 2 == 0 { score.leader() } else { score.after(next).leader() }
}

// Returns who wins a race from this score, or none if it comes to its tie.
fn winner_before_tie(serving: Serving, from: Score) -> Player? {
  server = serving.rotation.server(serving.first, from.turn())
  leader_after_pair(from, winner_on_serve(serving.contests, server))
}

// Returns who wins the current set, and its length. Fails with Stuck if it never ends.
fn finish_set(
  point_odds: ByServer,
  game_odds: ByServer,
  rules: Rules,
  board: Board,
  opener: Player,
) -> (Player, Parity) {
  spec applies = serve_decides_all(point_odds, game_odds) and rulebook.is_live(rules, board)
  claim if applies and succeeds {
    rulebook.is_sure_to_finish(point_odds, game_odds, rules, board, opener, result.0, result.1)
  }

  claim if applies and fails Stuck(stuck) {
    rulebook.current_set_sticks(point_odds, game_odds, rules, board, opener, stuck)
  }

  proof tiebreak_has_fate(point_odds, game_odds, rules, board, opener)
  proof set_has_fate(point_odds, game_odds, rules, board, opener)
  set = board.set(rules)
  set_number = board.finished.size + 1
  if board.tiebreak(rules) is not none {
    serving = Serving { first: opener, rotation: :tiebreak, contests: point_odds }
    winner = winner_before_tie(serving, board.points)
      else fail Stuck.in_set(set_number, set, board.games, board.points)
    return (winner, :odd)
  }

  // A game goes the same way from any of its points.
  serving = Serving { first: opener, rotation: :alternate, contests: game_odds }
  wins_odd_games = winner_on_serve(game_odds, opener)
  if winner_before_tie(serving, board.games) is some(winner) {
    return (winner, if winner == wins_odd_games { :odd } else { :even })
  }

  if set.decider is not :deciding_game { fail Stuck.in_set(set_number, set, board.games) }
  (wins_odd_games, :odd)
}

// Returns who wins the match from `a`-`b` in sets, when `opener` is next to serve. Fails with Stuck
// if it never ends.
fn finish_match(game_odds: ByServer, rules: Rules, a: Size, b: Size, opener: Player) -> Player {
  claim every point_odds: ByServer {
    if serve_decides_all(point_odds, game_odds) and succeeds {
      rulebook.is_sure_to_win(game_odds, rules, result, a, b, opener)
    }
  } by {
    match_has_fate(point_odds, game_odds, rules, a, b, opener)
  }

  claim every point_odds: ByServer {
    if serve_decides_all(point_odds, game_odds) and fails Stuck(stuck) {
      rulebook.gets_stuck(point_odds, game_odds, rules, stuck, a, b, opener)
    }
  } by {
    match_has_fate(point_odds, game_odds, rules, a, b, opener)
  }

  if 2 * max(a, b) > rules.best_of {
    return if a > b { :a } else { :b }
  }

  if a + b < rules.best_of - 1 and rules.set.decider is not :deciding_game {
    fail Stuck.in_set(a + b + 1, rules.set)
  }

  // Each set before the final one goes to its deciding game, so those come in split pairs too.
  next = winner_on_serve(game_odds, opener)
  if leader_after_pair(Score.of(a, b), next) is some(leader) { return leader }
  if rules.final_set.decider is not :deciding_game {
    fail Stuck.in_set(rules.best_of, rules.final_set)
  }

  if (a + b) % 2 == 0 { next } else { next.other() }
}

// Returns the forecast for a deadlock, in which nothing is left to chance.
pub fn play_out(
  point_odds: ByServer,
  game_odds: ByServer,
  rules: Rules,
  board: Board,
  first_server: Player,
) -> LiveForecast {
  proved require serve_decides_all(point_odds, game_odds) and rulebook.is_live(rules, board)
  proved require game_odds.a.is_certain(:a) == point_odds.a.is_certain(:a)
  claim if succeeds {
    result.point == point_odds.get(rulebook.next_server(rules, board, first_server))
  }

  claim if succeeds {
    result.is_sure(point_odds, game_odds, rules, board, first_server)
  }

  claim if fails Stuck(stuck) {
    rulebook.gets_stuck_from(point_odds, game_odds, rules, board, first_server, stuck)
  }

  opener = board.opener(first_server)
  server = board.server(rules, first_server)
  game: Odds? = if board.tiebreak(rules) is none {
    tennis.game(point_odds, rules.game, server, board.points)
  } else {
    none
  }

  prove if game is some(odds) {
    rulebook.goes_as_new(point_odds, game_odds, rules, board, first_server, odds)
  }

  (winner, length) = finish_set(point_odds, game_odds, rules, board, opener)
  a = board.sets_won(:a) + if winner == :a { 1 } else { 0 }
  b = board.sets_won(:b) + if winner == :b { 1 } else { 0 }
  champion = finish_match(game_odds, rules, a, b, next_opener(opener, length))
  LiveForecast {
    point: point_odds.get(server),
    game: game else Odds.sure_win(winner),  // A tiebreak goes to the set's winner.
    set: Odds.sure_win(winner),
    whole_match: Odds.sure_win(champion),
  }
}
