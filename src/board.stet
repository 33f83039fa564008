// Where a match stands, whether its rules can get it there, and who serves next.
part proofs/board

import ./matches { next_opener }
import ./odds { Player }
import ./race { Count, Parity, Race }
import ./rulebook
import ./rules { Rules, SetRules }
import ./score { Score, love_all }
import ./scoring { Finish }
import ./serving { Rotation }

// The games of each finished set and of the current one, and the points of its game or tiebreak.
pub data Board { finished: List<Score>, games: Score, points: Score }

pub type Fault = out_of_reach | unfinished | wins_match

// The first set that's at fault, counting from 0.
pub data BadSet { at: Size, fault: Fault }

// Whether play can reach this score in the race, and then goes on.
fn is_open(race: Race, has_deuce: Bool, score: Score) -> Bool {
  score.within(race.target - 1) is not none
    or (score.is_close() and (has_deuce or score.within(race.tie_at) is not none))
}

fn is_open_set(rules: SetRules, games: Score) -> Bool {
  claim result == rulebook.set_finish(rules).can_be_open_at(games.value())

  proof reaches_what_is_open(rulebook.set_finish(rules), games.a.value(), games.b.value())
  is_open(rules.race, rules.decider is :advantage, games)
}

// Returns none unless a set can end with this score. Its winner has won its last game.
pub fn set_winner(rules: SetRules, games: Score) -> Player? {
  claim (result is not none) == rulebook.set_finish(rules).can_end_at(games.value())
  claim if result is some(winner) { (winner == :a) == (games.a.value() > games.b.value()) }
  claim if result is not none { games.a.value() != games.b.value() }

  leader = try games.leader()
  if is_open_set(rules, games.before(leader)) and not is_open_set(rules, games) {
    leader
  } else {
    none
  }
}

// Returns the board after these sets, at 0-0 in points. The last one needn't be finished.
pub fn Board.of_sets(rules: Rules, sets: [Score]) -> Board {
  // The sets are accepted just if play can reach them, and the match isn't over.
  claim succeeds
    == (rulebook.can_go_on_after(rules, sets)
      or (sets.size > 0
        and rulebook.can_be_in_set(rules, sets[..sets.size - 1], sets[sets.size - 1])))
  claim if succeeds { rulebook.can_be_in_set(rules, result.finished, result.games) }
  claim if succeeds {
    result.finished + [result.games] == sets
      or (result.finished == sets and result.games == love_all)
  }

  var won_by_a = 0, won_by_b = 0
  for at, games in sets {
    invariant won_by_a == rulebook.sets_won(sets[..at], :a)
    invariant won_by_b == rulebook.sets_won(sets[..at], :b)
    invariant rulebook.can_go_on_after(rules, sets[..at])

    set = rules.of_set(at)
    if is_open_set(set, games) {
      if at < sets.size - 1 { fail BadSet { at, fault: :unfinished } }
      return Board { finished: sets[..at], games, points: love_all }
    }

    winner = set_winner(set, games) else fail BadSet { at, fault: :out_of_reach }
    if winner == :a { won_by_a += 1 } else { won_by_b += 1 }
    if 2 * max(won_by_a, won_by_b) > rules.best_of { fail BadSet { at, fault: :wins_match } }
  }

  Board { finished: sets, games: love_all, points: love_all }
}

// Returns the board at these points, or none unless its game or tiebreak can be open there.
pub fn Board.with_points(self, rules: Rules, points: Score) -> Board? {
  claim (result is not none)
    == rulebook.current_game_finish(rules, self).can_be_open_at(points.value())
  claim if result is some(board) { board == Board { ..self, points } }

  proof reaches_what_is_open(
    rulebook.current_game_finish(rules, self),
    points.a.value(),
    points.b.value(),
  )
  is_possible = if @tiebreak(rules) is some(target) {
    is_open(Race.to(target), true, points)
  } else {
    is_open(Race.to(rules.game.target), rules.game.lead == 2, points)
  }

  if is_possible { Board { ..self, points } } else { none }
}

// Returns the board once this player has won the next point, or none if that wins them the match.
pub fn Board.after_point(self, rules: Rules, winner: Player) -> Board? {
  proved require rulebook.is_live(rules, self)
  claim rulebook.is_after_point(rules, self, winner, result)

  // It's a score that I could ask about.
  claim if result is some(next) { rulebook.is_live(rules, next) }

  if @with_points(rules, @points.after(winner)) is some(board) { return board }
  games = @games.after(winner)
  if is_open_set(@set(rules), games) { return Board { ..self, games, points: love_all } }
  if 2 * (@sets_won(winner) + 1) > rules.best_of { return none }
  Board { finished: @finished + [games], games: love_all, points: love_all }
}

pub fn Board.sets_won(self, player: Player) -> Size {
  claim result == rulebook.sets_won(@finished, player)

  @finished.count(games => games.leader() == player)
}

// Returns the rules of the current set.
pub fn Board.set(self, rules: Rules) -> SetRules { rules.of_set(@finished.size) }

// Returns the target of the tiebreak that's being played, if one is.
pub fn Board.tiebreak(self, rules: Rules) -> Count? {
  claim result == rulebook.tiebreak_target(rules, self)

  set = @set(rules)
  tie = set.race.tie_at
  if set.decider is :tiebreak(target) and @games.within(tie) == (tie, tie) { target } else { none }
}

// Returns who served first in the current set.
pub fn Board.opener(self, first_server: Player) -> Player {
  claim result == rulebook.current_opener(self, first_server)

  var opener = first_server
  for at, games in @finished {
    invariant (opener == first_server) == (rulebook.games_in(@finished[..at]) % 2 == 0)

    opener = next_opener(opener, Parity.of(games.turn()))
  }

  opener
}

// Returns who serves the next point.
pub fn Board.server(self, rules: Rules, first_server: Player) -> Player {
  claim result == rulebook.next_server(rules, self, first_server)

  starter = Rotation.alternate.server(@opener(first_server), @games.turn())
  if @tiebreak(rules) is none { starter } else { Rotation.tiebreak.server(starter, @points.turn()) }
}

// Returns who must have served first in the match, if this player serves the next point.
pub fn Board.first_server(self, rules: Rules, server: Player) -> Player {
  claim every first: Player {
    (rulebook.next_server(rules, self, first) == server) == (first == result)
  }

  if @server(rules, :a) == server { :a } else { :b }
}
