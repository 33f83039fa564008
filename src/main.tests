// These tests run the real main on a simulated machine.
import big { Nat }
import server/scenarios { CommandResult, run_command }
import ./model/arguments { called_points, live_arguments, match_arguments, written_sets }
import ./model/generators {
  SmallEnding, SmallFormat, SmallServers, deadlocked_servers, every_card, play_at_random, small_set,
}
import ./model/residues { Residue }
import ./model/umpire { Card, Format, OnServe, SetFormat, start_of_set }

pub fn with_tool(scene: fn()) { scenarios.run(main, autostart: false, scene) }

// Expects the command to succeed, and to print just this.
pub fn expect_output(arguments: Str, expected: Str) {
  with_tool(() => {
    expect run_command(arguments) == CommandResult { stdout: expected }
  })
}

pub fn refused(place: Str, verb: Str) -> CommandResult {
  CommandResult {
    exit_code: 1,
    stderr: "matchodds: this match would never end. Play gets stuck in {place}. "
      + "Both players {verb} every point that they serve, so neither can ever lead by two.\n",
  }
}

test "the help says that a tiebreak always takes a lead of two" with scenarios {
  with_tool(() => {
    expect run_command("--help").stdout
      .contains("A tiebreak always takes a lead of two, whatever --game-lead is.")
  })
}

table BadLine          | arguments: Str                                | message: Str {
  one_chance           | "0.6"                                         | "too few arguments"
  percent_without_sign | "65 0.6"                                      | "A_SERVE must be a chance from 0 to 1"
  negative_chance      | "0.6 -0.1"                                    | "B_SERVE must be a chance from 0 to 1"
  even_sets            | "0.6 0.6 --best-of 4"                         | "--best-of: must be odd"
  no_sets              | "0.6 0.6 --best-of -1"                        | "--best-of must be at least 1"
  no_points            | "0.6 0.6 --game-points 0"                     | "--game-points must be at least 1"
  no_lead              | "0.6 0.6 --game-lead 0"                       | "--game-lead must be 1 to 2"
  long_lead            | "0.6 0.6 --game-lead 3"                       | "--game-lead must be 1 to 2"
  negative_places      | "0.6 0.6 --places -1"                         | "--places must be at least 0"
  empty_final_set      | "0.6 0.6 --final-set 0/adv"                   | "--final-set must be like 6/tb7"
  early_tiebreak       | "0.6 0.6 --set 6/tb7@4"                       | "--set must be like 6/tb7"
  third_player         | "0.6 0.6 --first c"                           | "--first has to be one of a, b"
  two_answers          | "0.6 0.6 --first a --first b"                 | "--first was given twice"
  repeated_flag        | "0.6 0.6 --fractions --fractions"             | "--fractions was given twice"
  repeated_stakes      | "0.6 0.6 --stakes --stakes"                   | "--stakes was given twice"
  stakes_with_value    | "0.6 0.6 --stakes=a"                          | "--stakes "
  two_scores           | "0.6 0.6 --score 1-0 --score 1-0"             | "--score was given twice"
  empty_score          | "0.6 0.6 --score="                            | `--score: "" isn't a set's games`
  impossible_set       | "0.65 0.6 --score 7-4,1-0"                    | `--score: set 1 can't reach "7-4"`
  match_over           | "1 1 --score 6-4,6-4"                         | "--score: the match is already won"
  counted_game         | "0.6 0.6 --points 2-1"                        | "--points: this game takes the calls"
  third_server         | "0.6 0.6 --serving c"                         | "--serving has to be one of a, b"
  two_servers          | "0.65 0.6 --first a --score 7-6 --serving a"  | "--serving a disagrees with --first a"
  points_and_server    | "0.65 0.6 --first a --serving b --points 2-1" | "--points: this game takes the calls"
}

test "a mistake in the command line is named, and gives no figures" with scenarios {
  mistake = each(BadLine.all)
  with_tool(() => {
    answer = run_command(mistake.arguments)
    expect answer.exit_code == 2 and answer.stdout == ""
    expect answer.stderr.starts_with("matchodds: {mistake.message}")
  })
}

test "a match that would never end is refused, with the place where it gets stuck" with scenarios {
  with_tool(() => {
    expect run_command("1 1")
      == refused("set 1, at 6-6 in games, in the tiebreak, from 6-6 in points", "win")
    expect run_command("0 0% --set 4/tb5@3")
      == refused("set 1, at 3-3 in games, in the tiebreak, from 4-4 in points", "lose")
    expect run_command("0.000 0/250")
      == refused("set 1, at 6-6 in games, in the tiebreak, from 6-6 in points", "lose")
    expect run_command("1 1 --set 6/adv")
      == refused("set 1, at 5-5 in games, with no tiebreak", "win")
    expect run_command("1 1 --best-of 5 --set 6/game --final-set tb10")
      == refused("set 5, at 0-0 in games, in the tiebreak, from 9-9 in points", "win")
    expect run_command("1 1 --best-of 5 --set 6/game --final-set 6/adv")
      == refused("set 5, at 5-5 in games, with no tiebreak", "win")
  })
}

test "a match that's sure to end isn't refused, however long it may take" with scenarios {
  arguments = each("1 0.99999999999999999999999999 --set 6/adv", "1 1 --set 6/game", "1 0", "0.5 0")
  with_tool(() => {
    answer = run_command(arguments)
    expect answer.exit_code == 0
    expect answer.stdout.words().list().join(" ").ends_with("Wins the match 100.0000% 0.0000%")
  })
}

test "a refusal from a live score names the deuce that play is at or will reach" with scenarios {
  with_tool(() => {
    expect run_command("1 1 --score 6-4,6-6 --points 9-8 --serving b")
      == refused("set 2, at 6-6 in games, in the tiebreak, from 9-9 in points", "win")
    expect run_command("0 0 --set 6/adv --score 8-8 --points 40-0")
      == refused("set 1, at 8-8 in games, with no tiebreak", "lose")
    expect run_command("1 1 --score 5-3")
      == refused("set 2, at 6-6 in games, in the tiebreak, from 6-6 in points", "win")
  })
}

test "any one of the three options gives a live report" with scenarios {
  (option, first) = each(("--score 0-0", "A"), ("--points 0-0", "A"), ("--serving b", "B"))
  with_tool(() => {
    lines = run_command("0.65 0.6 {option}").stdout.lines().map(line => copy line)
    expect lines[0] == "Match:  best of 3 sets, and {first} serves first"
    expect lines[3] == "Score:  0-0, 0-0 in points, {first} to serve"
    expect lines[9] == "Wins the match   73.6502%  26.3498%"
  })
}

test "--first and --serving can both be given if they agree" with scenarios {
  with_tool(() => {
    answer = run_command("0.65 0.6 --score 7-6 --first b --serving a")
    expect answer.stdout.starts_with("Match:  best of 3 sets, and B serves first\n")
    expect answer == run_command("0.65 0.6 --score 7-6 {each("--first b", "--serving a")}")
  })
}

test "--stakes leaves a refusal or a mistake as it was" with scenarios {
  (arguments, exit_code, words) = each(
    ("0.65 0.6 --score 6-4,6-3", 2, "6-3"),
    ("0.65 0.6 --points 2-1", 2, "2-1"),
    ("0.65 0.6 --first a --serving b", 2, "disagrees"),
    ("1 1", 1, "set 1"),
    ("1 1 --score 6-4,5-4 --points AD-40", 1, "set 2"),
  )

  with_tool(() => {
    answer = run_command("{arguments} --stakes")
    expect answer.exit_code == exit_code and answer.stdout == "" and answer.stderr.contains(words)
    expect answer == run_command(arguments)
  })
}

// Returns each line that the report should have, with A's chance by the model.
fn umpires_lines(format: Format, on_serve: OnServe, first: Player) -> List<(Text, Residue)> {
  // The first game of this set is never a tiebreak.
  one_game = Format {
    ..format,
    best_of: 1,
    final_set: SetFormat { games: 1, ending: :deciding_game },
  }

  var asked: List<(Str, Str, Format, umpire.Question, Int)> = [
    ("Wins a point", "serves", one_game, :wins_point, 0),
    ("Wins a game", "serves", one_game, :wins_game, 0),
    ("Wins a set", "opens", format, :wins_set, 0),
  ]

  if format.best_of > 1 {
    asked.push(("Opens the set after one", "opens", format, :opens_next_set, 0))
    if format.final_set != format.set {
      asked.push(("Wins a final set", "opens", format, :wins_set, format.best_of / 2))
    }
  }

  var lines = List<(Text, Residue)>()
  for (what, verb, played, question, sets_each) in asked {
    for server, name in ["A", "B"] {
      lines.push(
        (
          "{what} that {name} {verb}",
          played.chance(on_serve, question, start_of_set(server, sets_each)),
        )
      )
    }
  }

  lines.push(("Wins the match", format.chance(on_serve, :wins_match, start_of_set(Int(first)))))
  lines
}

fn number(digits: Str) -> Nat {
  Nat.parse_decimal(digits, system.no_limit) else panic("it's a number")
}

// Expects a percentage, with ten decimal places, to be `part / whole` to the nearest step.
fn expect_rounded(printed: Str, part: Nat, whole: Nat) {
  steps = Nat.from_u64(1_000_000_000_000)
  count = match printed {
    "<0.0000000001%" => Nat.zero()
    ">99.9999999999%" => copy steps
    else => number(printed.trim_suffix("%").replace(".", ""))
  }

  error = count.mul(whole).to_integer().sub(part.mul(steps).to_integer()).magnitude
  expect error.add(error).compare(whole) <= 0
  expect (printed == "0.0000000000%") == part.is_zero()
  expect (printed == "100.0000000000%") == (part == whole)
}

fn residue_of(fraction: Str) -> Residue {
  (top, bottom) = fraction.cut('/')
  Residue.read(top).over(Residue.read(bottom else "1"))
}

// Expects a line's fraction to be the model's chance, and its percentages to be that fraction's.
fn expect_line(label: Str, chance: Residue, percent_row: Str, fraction_row: Str) {
  fraction = fraction_row.strip_prefix("{label}: ") else panic("expected {label}: {fraction_row}")
  expect residue_of(fraction) == chance

  (top, bottom) = fraction.cut('/')
  (part, whole) = (number(top), number(bottom else "1"))
  expect part.gcd(whole) == Nat.from_u64(1)
  expect percent_row.starts_with("{label}  ")
  [for_a, for_b] = percent_row[label.size..].words().list() else panic("a row has two figures")
  expect_rounded(for_a, part, whole)
  expect_rounded(for_b, whole.checked_sub(part) else panic("a chance is at most 1"), whole)
}

fn in_words(place: umpire.Place) -> Text {
  games = "set {place.set_number}, at {place.games[0]}-{place.games[1]} in games"
  if place.tiebreak_points is some([a, b]) {
    "{games}, in the tiebreak, from {a}-{b} in points"
  } else {
    "{games}, with no tiebreak"
  }
}

// Expects a report with just these lines, and returns its heading.
fn expect_report(answer: CommandResult, expected: [(Text, Residue)]) -> Text {
  expect answer.exit_code == 0 and answer.stderr == ""
  [heading, percentages, fractions] =
    answer.stdout.split_text("\n\n") else panic("it has three parts")
  (percent_rows, fraction_rows) = (percentages.lines(), fractions.lines())
  expect percent_rows.size == expected.size + 1 and fraction_rows.size == expected.size + 1
  for at, (label, chance) in expected {
    expect_line(label, chance, percent_rows[at + 1], fraction_rows[at + 1])
  }

  heading
}

// Lists the target and the lead that the model plays a set's games to, and then its tiebreak.
fn races_in(set: SetFormat) -> List<Text> {
  games = "to {set.games} by {set.lead()}"
  :tiebreak(at, points) = set.ending else return [games]
  tiebreak = "to {points} by {umpire.tiebreak_lead}"
  if at == 0 { [tiebreak] } else { [games, tiebreak] }
}

// Expects the heading to give each target that the model plays to, followed by its lead.
fn expect_leads(heading: Str, format: Format) {
  var played: List<Text> = ["to {format.game_points} by {format.game_lead}"]
  if format.best_of > 1 and format.set != format.final_set { played += races_in(format.set) }
  played += races_in(format.final_set)

  words = heading.words().map(word => word.trim_suffix(","))
  var said = List<Text>()
  for at in 1..words.size {
    if words[at - 1] is "to" | "by" and words[at].to_int() is some(number) {
      said.push("{words[at - 1]} {number}")
    }
  }

  expect said.join(" ") == played.join(" ")
}

fn refused_at(place: umpire.Place, on_serve: OnServe) -> CommandResult {
  refused(in_words(place), if on_serve[0].0 == 0 { "lose" } else { "win" })
}

// Runs the command, and compares every figure that it prints, or its refusal, with the model's.
fn compare_with_umpire(format: Format, on_serve: OnServe, first: Player) {
  answer = run_command("{match_arguments(format, on_serve)} --first {first.name}")
  if format.stuck_at(on_serve, start_of_set(Int(first))) is some(place) {
    expect answer == refused_at(place, on_serve)
  } else {
    expect_leads(expect_report(answer, umpires_lines(format, on_serve, first)), format)
  }
}

test "any small match agrees with an umpire's model" (
  servers: SmallServers,
  first: Player,
  small: SmallFormat,
) with scenarios {
  format = small.format()
  with_tool(() => compare_with_umpire(format, servers.on_serve(), first))
}

test "the command refuses just when the model can get stuck" with scenarios {
  endings: List<SmallEnding> = [:tiebreak(1, 2), :advantage, :deciding_game]
  format = Format {
    game_points: 2,
    game_lead: 2,
    set: small_set(2, each(endings)),
    final_set: small_set(2, each(endings)),
    best_of: each(1, 3, 5),
  }

  with_tool(() => {
    for a in [0, 2, 4] {
      for b in [0, 2, 4] { compare_with_umpire(format, [(a, 4), (b, 4)], :b) }
    }
  })
}

test "any small match between sure servers is stuck just where the model is" (
  always_win: Bool,
  first: Player,
  small: SmallFormat,
) with scenarios {
  format = small.format()
  on_serve = deadlocked_servers(always_win)
  with_tool(() => compare_with_umpire(format, on_serve, first))
}

test "a full five-set match agrees with an umpire's model" with scenarios {
  format = Format {
    game_points: 4,
    game_lead: 2,
    set: SetFormat { games: 6, ending: :tiebreak(6, 7) },
    final_set: SetFormat { games: 6, ending: :tiebreak(12, 10) },
    best_of: 5,
  }

  with_tool(() => compare_with_umpire(format, [(2, 4), (1, 4)], :a))
}

// Runs the command from the card's score, and compares all that it prints with the model's answers.
fn compare_live_with_umpire(format: Format, on_serve: OnServe, first: Player, card: Card) {
  board = card.board
  sets = written_sets(card)
  points = called_points(format, board)
  server = Player.all[board.server]
  arguments = live_arguments(format, on_serve, card)
  answer = run_command("{arguments} --serving {server.name}")
  expect run_command("{arguments} --first {first.name}") == answer
  expect run_command("{arguments} --first {first.other().name} --serving {server.name}").exit_code
    == 2

  if format.stuck_at(on_serve, board) is some(place) {
    expect answer == refused_at(place, on_serve)
    return
  }

  contest = if format.tiebreak_at(board) is none { "game" } else { "tiebreak" }
  heading = expect_report(answer, [
    ("Wins this point", format.chance(on_serve, :wins_point, board)),
    ("Wins this {contest}", format.chance(on_serve, :wins_game, board)),
    ("Wins this set", format.chance(on_serve, :wins_set, board)),
    ("Wins the match", format.chance(on_serve, :wins_match, board)),
  ])

  expect_leads(heading, format)
  expect heading.contains("and {first.label} serves first\n")
  expect heading.ends_with("  {sets.join(" ")}, {points} in points, {server.label} to serve")
}

test "any small match agrees with the model from any score that play comes to" (
  servers: SmallServers,
  first: Player,
  small: SmallFormat,
  seed: u64,
  length: u8,
) with scenarios {
  format = small.format()
  card = play_at_random(format, first, seed, length)
  with_tool(() => compare_live_with_umpire(format, servers.on_serve(), first, card))
}

test "sure servers are stuck just where the model is, from any score that play comes to" (
  always_win: Bool,
  first: Player,
  small: SmallFormat,
  seed: u64,
) with scenarios {
  format = small.format()
  on_serve = deadlocked_servers(always_win)
  with_tool(() => {
    for length in [3, 10, 30, 100] {
      compare_live_with_umpire(format, on_serve, first, play_at_random(format, first, seed, length))
    }
  })
}

// Returns what follows the label, in its line of the table and then of the fractions.
fn figures_of(answer: CommandResult, label: Str) -> List<Text> {
  rests = answer.stdout.lines().filter_map(row => {
    row.strip_prefix("{label}  ") else row.strip_prefix("{label}: ")
  })

  rests.flat_map(rest => rest.words().map(word => copy word))
}

// Runs the command with --stakes from the card's score. Compares each new line with asking again
// from the model's next score, and with the model's own answer there.
fn compare_stakes(format: Format, on_serve: OnServe, first: Player, card: Card) {
  arguments = live_arguments(format, on_serve, card)
  answer = run_command("{arguments} --serving {Player.all[card.board.server].name} --stakes")
  plain = run_command("{arguments} --first {first.name}")
  if plain.exit_code != 0 {
    expect answer == plain
    return
  }

  expect answer.exit_code == 0 and answer.stderr == ""
  var notes = List<Text>()
  for at, winner in Player.all {
    figures = figures_of(answer, "Wins the match if {winner.label} wins this point")
    next = format.marked(card, at) else {
      (all, nothing) = ("100.0000000000%", "0.0000000000%")
      expect figures.join(" ") == if at == 0 { "{all} {nothing} 1" } else { "{nothing} {all} 0" }
      continue
    }

    again = run_command("{live_arguments(format, on_serve, next)} --first {first.name}")
    if format.stuck_at(on_serve, next.board) is some(place) {
      expect again == refused_at(place, on_serve) and figures.join(" ") == "endless endless endless"
      why = again.stderr.trim_prefix("matchodds: this match would never end. ").trim()
      notes.push("If {winner.label} wins this point, the match never ends. {why}")
    } else {
      expect figures.size == 3 and figures == figures_of(again, "Wins the match")
      expect residue_of(figures[2]) == format.chance(on_serve, :wins_match, next.board)
    }
  }

  // Apart from the widths of the columns, all else is as it is without --stakes.
  rows = answer.stdout.lines()
  expect rows.filter(row => row.starts_with("If ")).join("\n") == notes.join("\n")
  others = rows.filter(row => not row.contains("wins this point")).join("\n")
  expect others.words().list() == plain.stdout.words().list()
}

test "the stakes are what asking again gives, from any score that play comes to" (
  servers: SmallServers,
  first: Player,
  small: SmallFormat,
  seed: u64,
  length: u8,
) with scenarios {
  format = small.format()
  card = play_at_random(format, first, seed, length)
  with_tool(() => compare_stakes(format, servers.on_serve(), first, card))
}

// Scores that are drawn at random seldom have a point that leads sure servers to an endless tie.
test "the stakes between sure servers are what asking again gives, at every score" with scenarios {
  endings: List<SmallEnding> = [:tiebreak(1, 1), :advantage, :deciding_game]
  set = (1, each(endings))
  final_set = (1, each(endings))
  format = SmallFormat { game: (1, each(1, 2)), set, final_set, best_of: 3 }.format()
  held = each(0, 1)
  with_tool(() => {
    for card in every_card(format, 2) { compare_stakes(format, [(held, 1), (held, 1)], :a, card) }
  })
}
