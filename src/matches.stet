// The odds of a match, with the serve order carried from each set into the next.
import big { Nat }
import ./odds { Odds, Player }
import ./race { Outcome, Parity, Race }
import ./rules { BestOf, Rules, SetRules }
import ./serving { ByServer, Rotation }
import ./tennis

// A set's outcome for each player who might serve first in it. Both are out of the same total.
pub data ByOpener { a: Outcome, b: Outcome }

pub fn ByOpener.get(self, opener: Player) -> read Outcome {
  if opener == :a { @a } else { @b }
}

fn ByOpener.odds(self) -> ByServer { ByServer { a: @a.odds(), b: @b.odds() } }

pub data Forecast {
  games: ByServer,
  set: ByOpener?,  // none in a one-set match, which only has a final set
  final_set: ByOpener,
  whole_match: Odds,
}

// Play can reach a tie that never ends, in this set and with these rules. Sets count from 1.
pub data Stuck { set_number: Size, rules: SetRules }

// Returns who serves first in the set after one of this length.
pub fn next_opener(opener: Player, length: Parity) -> Player {
  // The server goes on alternating by game, as if there were no break between the sets.
  claim every games: Size {
    if Parity.of(games) == length { result == Rotation.alternate.umpires_server(opener, games) }
  }

  if length == :even { opener } else { opener.other() }
}

// Returns the odds of the match from the start of a set that `opener` serves first in. `after_a`
// and `after_b` are its odds once A or B has won that set, for each player who might serve next.
fn before_set(set: ByOpener, opener: Player, after_a: ByServer, after_b: ByServer) -> Odds {
  outcome = set.get(opener)
  after_even = next_opener(opener, :even)
  after_odd = next_opener(opener, :odd)
  outcome.even.leading_to(after_a.get(after_even), after_b.get(after_even))
    .add(outcome.odd.leading_to(after_a.get(after_odd), after_b.get(after_odd)))
}

// The odds of the match from each score that's open after `played` sets, from A's highest score
// down. Each is out of `total`.
type Row { played: Int, odds: List<ByServer>, total: Nat }

// Returns the odds once A has `a` sets. If that score isn't open, the leader has won.
fn Row.odds_at(self, race: Race, a: Int) -> ByServer {
  if @odds.get(race.highest_open(@played) - a) is some(open) { return open }
  won = Odds.certain(if 2 * a > @played { :a } else { :b }, copy @total)
  ByServer { a: won, b: won }
}

// Returns the row for one set earlier.
fn Row.previous(self, race: Race, set: ByOpener) -> Row {
  played = @played - 1
  highest = race.highest_open(played)
  var odds = List<ByServer>()
  for a in reverse played - highest..highest + 1 {
    after_a = @odds_at(race, a + 1)
    after_b = @odds_at(race, a)
    odds.push(ByServer {
      a: before_set(set, :a, after_a, after_b),
      b: before_set(set, :b, after_a, after_b),
    })
  }

  Row { played, odds, total: @total.mul(set.a.odds().total()) }
}

// Returns the odds of a match for each player who might serve first, working back from the final
// set.
fn play_sets(best_of: BestOf, set: ByOpener, take final_set: ByServer) -> ByServer {
  race = Race.to(best_of / 2 + 1)
  var row = Row { played: best_of - 1, odds: [final_set], total: final_set.a.total() }
  while row.played > 0 { row = row.previous(race, set) }
  row.odds_at(race, 0)
}

// Returns none if the set never ends.
fn solve_set(points: ByServer, games: ByServer, rules: SetRules) -> ByOpener? {
  a = try tennis.set(points, games, rules, :a)
  b = try tennis.set(points, games, rules, :b)
  a_total = a.odds().total()
  b_total = b.odds().total()
  if a_total == b_total {
    ByOpener { a, b }
  } else {
    ByOpener { a: a.scaled(b_total), b: b.scaled(a_total) }
  }
}

// Fails with Stuck if there's any chance of playing forever.
pub fn forecast(points: ByServer, rules: Rules, first_server: Player) -> Forecast {
  games = ByServer {
    a: tennis.game(points, rules.game, :a),
    b: tennis.game(points, rules.game, :b),
  }

  var set: ByOpener? = none
  if rules.best_of > 1 {
    set = solve_set(points, games, rules.set) else fail Stuck { set_number: 1, rules: rules.set }
  }

  // If the final set never ends, then every earlier one went to a deciding game. The players have
  // won those sets in turn, so the match is sure to get this far.
  final_set = solve_set(points, games, rules.final_set)
    else fail Stuck { set_number: rules.best_of, rules: rules.final_set }

  var by_first_server = final_set.odds()
  if set is some(earlier) {
    by_first_server = play_sets(rules.best_of, earlier, by_first_server)
  }

  Forecast { games, set, final_set, whole_match: by_first_server.get(first_server) }
}
