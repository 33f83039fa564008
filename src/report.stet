// The words and figures that the command prints.
import unicode
import ./board { Board }
import ./deadlock { Deadlock, Stuck }
import ./live { LiveForecast }
import ./matches { ByOpener, PreMatchForecast, next_opener }
import ./notation
import ./odds { Odds, Player }
import ./rules { Rules, SetRules }
import ./serving { ByServer }
import ./stakes { Stakes }

// Something that one of the players will do, and the odds that it's A. There are none if the
// line supposes a point after which play would never end.
data Line { label: Text, odds: Odds? }

const no_figure = "endless"

pub type Report { heading: Text, figures: List<Line>, notes: Text = "" }

// Returns the report on a match that hasn't begun.
pub fn Report.usual(
  point_odds: ByServer,
  rules: Rules,
  first_server: Player,
  forecast: PreMatchForecast,
) -> Report {
  Report {
    heading: describe(rules, first_server),
    figures: usual_lines(point_odds, rules, forecast),
  }
}

// Returns the report from a live score.
pub fn Report.live(
  point_odds: ByServer,
  rules: Rules,
  board: Board,
  first_server: Player,
  forecast: LiveForecast,
  stakes: Stakes?,
) -> Report {
  Report {
    heading: describe(rules, first_server, board),
    figures: live_lines(rules, board, forecast, stakes),
    notes: endless_notes(stakes, point_odds),
  }
}

pub fn Report.printed(self, places: Size, with_fractions: Bool) -> Text {
  var output = "{@heading}\n{percentages(@figures, places)}{@notes}"
  if with_fractions { output.add("\n{fractions(@figures)}") }
  output
}

// Returns the usual report's figures, from a point up to the match.
fn usual_lines(point_odds: ByServer, rules: Rules, forecast: PreMatchForecast) -> List<Line> {
  var found = List<Line>()
  found += for_each_player(server => Line {
    label: "Wins a point that {server.label} serves",
    odds: point_odds.get(server),
  })

  found += for_each_player(server => Line {
    label: "Wins a game that {server.label} serves",
    odds: forecast.game_odds.get(server),
  })

  sets = forecast.sets
  found += winning_lines("a set", sets.set)
  has_next_set = rules.best_of > 1
  if has_next_set {
    found += for_each_player(opener => opening_line(sets.set, opener))
  }

  if rules.final_set_differs() { found += winning_lines("a final set", sets.final_set) }

  found.push(Line { label: "Wins the match", odds: forecast.whole_match })
  found
}

// Returns the figures from a live score.
fn live_lines(rules: Rules, board: Board, forecast: LiveForecast, stakes: Stakes?) -> List<Line> {
  var found: List<Line> = [
    Line { label: "Wins this point", odds: forecast.point },
    Line { label: "Wins this {notation.contest_name(board, rules)}", odds: forecast.game },
    Line { label: "Wins this set", odds: forecast.set },
    Line { label: "Wins the match", odds: forecast.whole_match },
  ]

  if stakes is some(at_stake) {
    found += for_each_player(winner => Line {
      label: "Wins the match if {winner.label} wins this point",
      odds: if at_stake.get(winner) is :ends(odds) { odds } else { none },
    })
  }

  found
}

fn for_each_player(line: fn(Player) -> Line) -> List<Line> { Player.all.map(line) }

fn winning_lines(name: Str, set: ByOpener) -> List<Line> {
  for_each_player(opener => Line {
    label: "Wins {name} that {opener.label} opens",
    odds: set.get(opener).odds(),
  })
}

fn opening_line(set: ByOpener, opener: Player) -> Line {
  // The opener opens the next set too just if this one has an even number of games.
  spec played = if opener == :a { set.a } else { set.b }
  claim result.odds is some(odds) and odds.weight(opener) == played.even.total_weight()
  claim result.odds is some(odds) and odds.weight(opener.other()) == played.odd.total_weight()

  outcome = set.get(opener)
  after_even = Odds.certain(next_opener(opener, :even), outcome.even.total())
  after_odd = Odds.certain(next_opener(opener, :odd), outcome.odd.total())
  Line {
    label: "Opens the set after one that {opener.label} opens",
    odds: after_even.add(after_odd),
  }
}

// Returns a table with a column of percentages for each player.
fn percentages(figures: [Line], places: Size) -> Text {
  var rows: List<List<Text>> = [["", "A", "B"]]
  for line in figures {
    rows.push([
      line.label,
      line.odds.map(odds => odds.chance(:a).percent(places)) else no_figure,
      line.odds.map(odds => odds.chance(:b).percent(places)) else no_figure,
    ])
  }

  unicode.format_table(rows, [:left, :right, :right])
}

// Returns A's chances as fractions. They can run to hundreds of digits, which wouldn't suit a
// table.
fn fractions(figures: [Line]) -> Text {
  var text = "A's exact chances\n"
  for line in figures {
    fraction = line.odds.map(odds => odds.chance(:a).fraction()) else no_figure
    text.add("{line.label}: {fraction}\n")
  }

  text
}

// Returns the rules and any live score in words, so that a reader can check what was worked out.
fn describe(rules: Rules, first_server: Player, live_score: Board? = none) -> Text {
  var rows: List<List<Text>> = [
    [
      "Match:",
      "best of {rules.best_of.with_noun("set", "sets")}, and {first_server.label} serves first",
    ],
    ["Game:", "first to {rules.game.target.with_noun("point", "points")}, by {rules.game.lead}"],
    ["Set:", describe_set(rules.first_set())],
  ]

  if rules.final_set_differs() { rows.push(["Final set:", describe_set(rules.final_set)]) }

  if live_score is some(board) {
    server = board.server(rules, first_server)
    rows.push(["Score:", "{notation.describe(board, rules)}, {server.label} to serve"])
  }

  unicode.format_table(rows, [])
}

fn describe_set(rules: SetRules) -> Text {
  race = "first to {rules.race.target.with_noun("game", "games")}"
  match rules.decider {
    :tiebreak(target) if rules.is_just_a_tiebreak() => "just a tiebreak to {target}, by 2"
    :tiebreak(target) =>
      "{race}, by 2, with a tiebreak to {target}, by 2, at {level(rules.race.tie_at)}"
    :advantage => "{race}, by 2, with no tiebreak"
    :deciding_game => "{race}, by 1"
  }
}

pub fn refusal(stuck: Stuck, point_odds: ByServer) -> Text {
  "this match would never end. {explain(stuck, point_odds)}"
}

// Returns a paragraph for each line of the stakes that has no figures.
fn endless_notes(stakes: Stakes?, point_odds: ByServer) -> Text {
  at_stake = stakes else return ""
  var notes = ""
  for winner in Player.all {
    :endless(stuck) = at_stake.get(winner) else continue
    notes.add(
      "\nIf {winner.label} wins this point, the match never ends. {explain(stuck, point_odds)}\n"
    )
  }

  notes
}

// Says which tie never ends, and why.
fn explain(stuck: Stuck, point_odds: ByServer) -> Text {
  games = level(stuck.games_each)
  place = if stuck.tiebreak_points_each is some(each_has) {
    "{games} in games, in the tiebreak, from {level(each_has)} in points"
  } else {
    "{games} in games, with no tiebreak"
  }

  kind = Deadlock.of(point_odds) else panic("only a deadlock gets stuck")
  verb = match kind {
    :server_always_wins => "win"
    :server_always_loses => "lose"
  }

  "Play gets stuck in set {stuck.set_number}, at {place}. "
    + "Both players {verb} every point that they serve, so neither can ever lead by two."
}

fn level<T: Shown>(score: T) -> Text { "{score}-{score}" }
