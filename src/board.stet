// Where a match stands, whether its rules can get it there, and who serves next.
import ./matches { next_opener }
import ./odds { Player }
import ./race { Count, Parity, Race }
import ./rules { Rules, SetRules }
import ./score { Score, love_all }
import ./serving { Rotation }

// The games of each finished set and of the current one, and the points of its game or tiebreak.
pub data Board { finished: List<Score>, games: Score, points: Score }

pub type Fault = out_of_reach | unfinished | wins_match

// The first set that's at fault, counting from 0.
pub data BadSet { at: Size, fault: Fault }

// Whether play can reach this score in the race, and then goes on.
fn is_open(race: Race, has_deuce: Bool, score: Score) -> Bool {
  score.within(race.target - 1) is not none
    or (score.is_close() and (has_deuce or score.within(race.tie_at) is not none))
}

fn is_open_set(rules: SetRules, games: Score) -> Bool {
  is_open(rules.games, rules.decider is :advantage, games)
}

// Returns none unless a set can end with this score. Its winner has won its last game.
pub fn set_winner(rules: SetRules, games: Score) -> Player? {
  leader = try games.leader()
  if is_open_set(rules, games.before(leader)) and not is_open_set(rules, games) {
    leader
  } else {
    none
  }
}

// Returns the board after these sets, at 0-0 in points. The last one needn't be finished.
pub fn Board.of_sets(rules: Rules, sets: [Score]) -> Board {
  var won_by_a = 0, won_by_b = 0
  for at, games in sets {
    set = rules.of_set(at)
    if is_open_set(set, games) {
      if at < sets.size - 1 { fail BadSet { at, fault: :unfinished } }
      return Board { finished: sets[..at], games, points: love_all }
    }

    winner = set_winner(set, games) else fail BadSet { at, fault: :out_of_reach }
    if winner == :a { won_by_a += 1 } else { won_by_b += 1 }
    if 2 * max(won_by_a, won_by_b) > rules.best_of { fail BadSet { at, fault: :wins_match } }
  }

  Board { finished: sets, games: love_all, points: love_all }
}

// Returns the board at these points, or none unless its game or tiebreak can be open there.
pub fn Board.with_points(self, rules: Rules, points: Score) -> Board? {
  is_possible = if @tiebreak(rules) is some(target) {
    is_open(Race.to(target), true, points)
  } else {
    is_open(Race.to(rules.game.points), rules.game.lead == 2, points)
  }

  if is_possible { Board { ..self, points } } else { none }
}

pub fn Board.sets_won(self, player: Player) -> Size {
  @finished.count(games => games.leader() == player)
}

// Returns the rules of the current set.
pub fn Board.set(self, rules: Rules) -> SetRules { rules.of_set(@finished.size) }

// Returns the target of the tiebreak that's being played, if one is.
pub fn Board.tiebreak(self, rules: Rules) -> Count? {
  set = @set(rules)
  if set.decider is :tiebreak(target) and @games == Score.of(set.games.tie_at, set.games.tie_at) {
    target
  } else {
    none
  }
}

// Returns who served first in the current set.
pub fn Board.opener(self, first_server: Player) -> Player {
  var opener = first_server
  for games in @finished { opener = next_opener(opener, Parity.of(games.turn())) }
  opener
}

// Returns who serves the next point.
pub fn Board.server(self, rules: Rules, first_server: Player) -> Player {
  starter = Rotation.alternate.server(@opener(first_server), @games.turn())
  if @tiebreak(rules) is none { starter } else { Rotation.tiebreak.server(starter, @points.turn()) }
}

// Returns who must have served first in the match, if this player serves the next point.
pub fn Board.first_server(self, rules: Rules, server: Player) -> Player {
  if @server(rules, :a) == server { :a } else { :b }
}
