// The odds of a match, with the serve order carried from each set into the next.
part proofs/matches

import big { Nat }
import ./deadlock { Stuck }
import ./odds { Odds, Player }
import ./race { Outcome, Parity, Race }
import ./rulebook
import ./rules { BestOf, Rules, SetRules }
import ./proofs/fractions
import ./scoring { Number, Scoring }
import ./serving { ByServer, Rotation }
import ./tennis

// A set's outcome for each player who might serve first in it. Both are out of the same total.
pub type ByOpener { pub readonly a: Outcome, pub readonly b: Outcome }
  claim @a.total_weight() == @b.total_weight()

pub fn ByOpener.get(self, opener: Player) -> read Outcome {
  if opener == :a { @a } else { @b }
}

fn ByOpener.odds(self) -> ByServer { ByServer { a: @a.odds(), b: @b.odds() } }

// The odds of a match that hasn't begun, from a game up.
pub data PreMatchForecast { game_odds: ByServer, sets: Sets, whole_match: Odds }

// Returns who serves first in the set after one of this length.
pub fn next_opener(opener: Player, length: Parity) -> Player {
  // The server goes on alternating by game, as if there were no break between the sets.
  claim every games: Size {
    if Parity.of(games) == length { result == Rotation.alternate.umpires_server(opener, games) }
  }

  if length == :even { opener } else { opener.other() }
}

// All that settles a match's odds. `set` is for the first set, and any other before the final one.
pub data Sets { best_of: BestOf, set: ByOpener, final_set: ByOpener }

fn Sets.race(self) -> Race { Race.to(@best_of / 2 + 1) }

// The total that the weights are out of, after this many sets.
pub spec fn Sets.total_from(self, played: Int) -> Int {
  claim if @set.a.total_weight() > 0 and @final_set.a.total_weight() > 0 { result > 0 }
  decreases @best_of - played

  if played >= @best_of - 1 { return @final_set.a.total_weight() }
  @set.a.total_weight() * @total_from(played + 1)
}

// The recurrence for a player's chance from `a`-`b` in sets, when `opener` is next to serve.
pub spec fn Sets.weight_from(self, winner: Player, a: Int, b: Int, opener: Player) -> Int {
  decreases @best_of - a - b

  if 2 * max(a, b) > @best_of {
    return if (winner == :a) == (a > b) { @total_from(a + b) } else { 0 }
  }

  if a + b >= @best_of - 1 {
    last = if opener == :a { @final_set.a } else { @final_set.b }
    return last.weight(winner, :even) + last.weight(winner, :odd)
  }

  set = if opener == :a { @set.a } else { @set.b }
  set.weight(:a, :even) * @weight_from(winner, a + 1, b, opener)
    + set.weight(:b, :even) * @weight_from(winner, a, b + 1, opener)
    + set.weight(:a, :odd) * @weight_from(winner, a + 1, b, opener.other())
    + set.weight(:b, :odd) * @weight_from(winner, a, b + 1, opener.other())
}

// Whether these are the recurrence's odds from `a`-`b`, with none of the chance missing.
pub spec fn Sets.leads_to(self, a: Int, b: Int, odds: ByServer) -> Bool {
  @opener_leads_to(a, b, :a, odds.a) and @opener_leads_to(a, b, :b, odds.b)
}

pub spec fn Sets.opener_leads_to(self, a: Int, b: Int, opener: Player, odds: Odds) -> Bool {
  odds.total_weight() == @total_from(a + b)
    and odds.weight(:a) == @weight_from(:a, a, b, opener)
    and odds.weight(:b) == @weight_from(:b, a, b, opener)
}

// A player's chance at `a`-`b` in sets, if the set that `opener` began has this outcome.
pub spec fn Sets.weight_during(
  self,
  winner: Player,
  a: Int,
  b: Int,
  opener: Player,
  set: Outcome,
) -> Int {
  set.weight(:a, :even) * @weight_from(winner, a + 1, b, opener)
    + set.weight(:b, :even) * @weight_from(winner, a, b + 1, opener)
    + set.weight(:a, :odd) * @weight_from(winner, a + 1, b, opener.other())
    + set.weight(:b, :odd) * @weight_from(winner, a, b + 1, opener.other())
}

pub spec fn Sets.set_leads_to(
  self,
  a: Int,
  b: Int,
  opener: Player,
  set: Outcome,
  odds: Odds,
) -> Bool {
  odds.total_weight() == set.total_weight() * @total_from(a + b + 1)
    and odds.weight(:a) == @weight_during(:a, a, b, opener, set)
    and odds.weight(:b) == @weight_during(:b, a, b, opener, set)
}

// The odds of the match from each score that's open after `played` sets, from A's highest score
// down. Each is out of `total`.
type Row { played: Int, odds: List<ByServer>, total: Nat }

spec fn Sets.is_solved(self, row: Row) -> Bool {
  highest = @race().highest_open(row.played)
  0 <= row.played < @best_of
    and row.total.value() == @total_from(row.played)
    and row.odds.size == 2 * highest - row.played + 1
    and every at, odds in row.odds { @leads_to(highest - at, row.played - highest + at, odds) }
}

// Returns the odds once A has `a` sets. If that score isn't open, the leader has won.
fn Sets.odds_at(self, row: Row, a: Int) -> ByServer {
  proved require @is_solved(row) and 0 <= a <= row.played
  claim @leads_to(a, row.played - a, result)

  if row.odds.get(@race().highest_open(row.played) - a) is some(open) { return open }
  won = Odds.certain(if 2 * a > row.played { :a } else { :b }, copy row.total)
  ByServer { a: won, b: won }
}

// Returns the odds from the start of a set that `opener` serves first in, when A has `a` sets.
// `after` is the row for when that set is over.
fn Sets.odds_before(self, after: Row, a: Int, opener: Player) -> Odds {
  proved require @is_solved(after) and 0 <= a < after.played
  proved require 2 * max(a, after.played - 1 - a) < @best_of
  claim @opener_leads_to(a, after.played - 1 - a, opener, result)

  @odds_during(after, a, opener, @set.get(opener))
}

// The same from any stage of that set, given its outcome from there.
fn Sets.odds_during(self, after: Row, a: Int, opener: Player, set: Outcome) -> Odds {
  proved require @is_solved(after) and 0 <= a < after.played
  claim @set_leads_to(a, after.played - 1 - a, opener, set, result)

  won_by_a = @odds_at(after, a + 1)
  won_by_b = @odds_at(after, a)
  after_even = next_opener(opener, :even)
  after_odd = next_opener(opener, :odd)
  by_even_set = set.even.leading_to(won_by_a.get(after_even), won_by_b.get(after_even))
  by_odd_set = set.odd.leading_to(won_by_a.get(after_odd), won_by_b.get(after_odd))

  // The four ways on from this set all have the recurrence's odds, and the same total.
  spec b = after.played - 1 - a
  prove @opener_leads_to(a + 1, b, opener, won_by_a.get(after_even))
  prove @opener_leads_to(a, b + 1, opener, won_by_b.get(after_even))
  prove @opener_leads_to(a + 1, b, opener.other(), won_by_a.get(after_odd))
  prove @opener_leads_to(a, b + 1, opener.other(), won_by_b.get(after_odd))
  prove by_even_set.total_weight() == set.even.total_weight() * @total_from(after.played)
  prove by_odd_set.total_weight() == set.odd.total_weight() * @total_from(after.played)
  by_even_set.add(by_odd_set)
}

// Returns the row for one set earlier.
fn Sets.row_before(self, row: Row) -> Row {
  proved require @is_solved(row) and row.played > 0
  claim @is_solved(result) and result.played == row.played - 1

  played = row.played - 1
  highest = @race().highest_open(played)
  var odds = List<ByServer>()
  for a in reverse played - highest..highest + 1 {
    invariant odds.size == highest + 1 - a

    odds.push(ByServer { a: @odds_before(row, a, :a), b: @odds_before(row, a, :b) })
  }

  Row { played, odds, total: row.total.mul(@set.a.odds().total()) }
}

// Works back from the final set to the row for when this many sets have been played.
fn Sets.row_after(self, played: Int) -> Row {
  proved require 0 <= played < @best_of
  claim @is_solved(result) and result.played == played

  var row = Row {
    played: @best_of - 1,
    odds: [@final_set.odds()],
    total: @final_set.a.odds().total(),
  }

  while row.played > played {
    invariant @is_solved(row)  // Each row agrees with the recurrence, so the last one does.

    row = @row_before(row)
  }

  row
}

// Returns the odds of the match for each player who might serve first.
pub fn Sets.play(self) -> ByServer {
  claim @leads_to(0, 0, result)

  @odds_at(@row_after(0), 0)
}

// Returns the odds of the match at `a`-`b` in sets, given the outcome of the set that's being
// played, which isn't the final one.
pub fn Sets.play_during(self, a: Size, b: Size, opener: Player, current: Outcome) -> Odds {
  require a + b < @best_of - 1
  claim @set_leads_to(a, b, opener, current, result)

  @odds_during(@row_after(a + b + 1), a, opener, current)
}

// Whether these are a set's exact chances, whoever opens it.
pub spec fn ByOpener.follows(
  self,
  point_odds: ByServer,
  game_odds: ByServer,
  rules: SetRules,
) -> Bool {
  rulebook.is_set(point_odds, game_odds, rules, :a, @a, (0, 0))
    and rulebook.is_set(point_odds, game_odds, rules, :b, @b, (0, 0))
}

// Returns none if the set never ends.
fn solve_set(point_odds: ByServer, game_odds: ByServer, rules: SetRules) -> ByOpener? {
  claim if point_odds.is_playable() and game_odds.is_playable() and result is some(set) {
    set.follows(point_odds, game_odds, rules) and set.a.total_weight() > 0
  }

  a = try tennis.set(point_odds, game_odds, rules, :a)
  b = try tennis.set(point_odds, game_odds, rules, :b)
  a_total = a.odds().total()
  b_total = b.odds().total()
  if a_total.compare(b_total) == 0 {
    ByOpener { a, b }
  } else {
    scaled = ByOpener { a: a.scaled(b_total), b: b.scaled(a_total) }
    proof scaled_set_is_exact(point_odds, game_odds, rules, :a, a, scaled.a, b_total.value())
    proof scaled_set_is_exact(point_odds, game_odds, rules, :b, b, scaled.b, a_total.value())
    scaled
  }
}

// Whether these are the exact chances of this match's sets.
pub spec fn Sets.follows(self, point_odds: ByServer, game_odds: ByServer, rules: Rules) -> Bool {
  @best_of == rules.best_of
    and @set.follows(point_odds, game_odds, rulebook.set_after(rules, 0))
    and @final_set.follows(point_odds, game_odds, rules.final_set)
}

// Returns none if one of the match's sets never ends.
pub fn Sets.solve(point_odds: ByServer, game_odds: ByServer, rules: Rules) -> Sets? {
  set = try solve_set(point_odds, game_odds, rules.first_set())
  if not rules.final_set_differs() { return Sets { best_of: rules.best_of, set, final_set: set } }
  final_set = try solve_set(point_odds, game_odds, rules.final_set)
  Sets { best_of: rules.best_of, set, final_set }
}

// Whether every figure is the exact one for these rules.
pub spec fn PreMatchForecast.follows(
  self,
  point_odds: ByServer,
  rules: Rules,
  first_server: Player,
) -> Bool {
  rulebook.are_games(point_odds, rules.game, @game_odds)
    and @sets.follows(point_odds, @game_odds, rules)
    and @sets.opener_leads_to(0, 0, first_server, @whole_match)
    and @whole_match.total_weight() > 0
}

// Fails with Stuck if there's any chance of playing forever.
pub fn forecast(point_odds: ByServer, rules: Rules, first_server: Player) -> PreMatchForecast {
  // The figures are exact. That includes that each game, tiebreak and set is sure to end.
  claim if point_odds.is_playable() and succeeds { result.follows(point_odds, rules, first_server) }

  // A match that's refused is sure to reach the tie that's named, and never to get past it.
  claim if point_odds.is_playable() and fails Stuck(stuck) {
    any game_odds: ByServer {
      rulebook.are_games(point_odds, rules.game, game_odds)
        and rulebook.gets_stuck(point_odds, game_odds, rules, stuck, 0, 0, first_server)
    }
  }

  // A match is refused just if the server always wins, or always loses, and one of its sets takes a
  // lead of two.
  claim if point_odds.is_playable() {
    fails
      == (rulebook.is_deadlock(point_odds)
        and (rules.final_set.decider is not :deciding_game
          or (rules.best_of > 1 and rules.set.decider is not :deciding_game)))
  }

  game_odds = tennis.game_by_server(point_odds, rules.game)
  proof deadlock.sticks_from_start(point_odds, game_odds, rules, first_server)
  sets = Sets.solve(point_odds, game_odds, rules) else fail Stuck.from_start(rules)
  whole_match = sets.play().get(first_server)
  PreMatchForecast { game_odds, sets, whole_match }
}
