// These tests run the real main on a simulated machine, for its options, mistakes and refusals.
// Whole reports are written out in samples/, and compared with an umpire's model in model/.
import server/scenarios { CommandResult, run_command }

pub fn with_tool(scene: fn()) { scenarios.run(main, autostart: false, scene) }

// Expects the command to succeed, and to print just this.
pub fn expect_output(arguments: Str, expected: Str) {
  with_tool(() => {
    expect run_command(arguments) == CommandResult { stdout: expected }
  })
}

pub fn refused(place: Str, verb: Str) -> CommandResult {
  CommandResult {
    exit_code: 1,
    stderr: "matchodds: this match would never end. Play gets stuck in {place}. "
      + "Both players {verb} every point that they serve, so neither can ever lead by two.\n",
  }
}

test "the help says that a tiebreak always takes a lead of two" with scenarios {
  with_tool(() => {
    expect run_command("--help").stdout
      .contains("A tiebreak always takes a lead of two, whatever --game-lead is.")
  })
}

table BadLine          | arguments: Str                                | message: Str {
  one_chance           | "0.6"                                         | "too few arguments"
  percent_without_sign | "65 0.6"                                      | "A_SERVE must be a chance from 0 to 1"
  negative_chance      | "0.6 -0.1"                                    | "B_SERVE must be a chance from 0 to 1"
  even_sets            | "0.6 0.6 --best-of 4"                         | "--best-of: must be odd"
  no_sets              | "0.6 0.6 --best-of -1"                        | "--best-of must be at least 1"
  no_points            | "0.6 0.6 --game-points 0"                     | "--game-points must be at least 1"
  no_lead              | "0.6 0.6 --game-lead 0"                       | "--game-lead must be 1 to 2"
  long_lead            | "0.6 0.6 --game-lead 3"                       | "--game-lead must be 1 to 2"
  negative_places      | "0.6 0.6 --places -1"                         | "--places must be at least 0"
  empty_final_set      | "0.6 0.6 --final-set 0/adv"                   | "--final-set must be like 6/tb7"
  early_tiebreak       | "0.6 0.6 --set 6/tb7@4"                       | "--set must be like 6/tb7"
  third_player         | "0.6 0.6 --first c"                           | "--first has to be one of a, b"
  two_answers          | "0.6 0.6 --first a --first b"                 | "--first was given twice"
  repeated_flag        | "0.6 0.6 --fractions --fractions"             | "--fractions was given twice"
  repeated_stakes      | "0.6 0.6 --stakes --stakes"                   | "--stakes was given twice"
  stakes_with_value    | "0.6 0.6 --stakes=a"                          | "--stakes "
  two_scores           | "0.6 0.6 --score 1-0 --score 1-0"             | "--score was given twice"
  empty_score          | "0.6 0.6 --score="                            | `--score: "" isn't a set's games`
  impossible_set       | "0.65 0.6 --score 7-4,1-0"                    | `--score: set 1 can't reach "7-4"`
  match_over           | "1 1 --score 6-4,6-4"                         | "--score: the match is already won"
  counted_game         | "0.6 0.6 --points 2-1"                        | "--points: this game takes the calls"
  third_server         | "0.6 0.6 --serving c"                         | "--serving has to be one of a, b"
  two_servers          | "0.65 0.6 --first a --score 7-6 --serving a"  | "--serving a disagrees with --first a"
  points_and_server    | "0.65 0.6 --first a --serving b --points 2-1" | "--points: this game takes the calls"
}

test "a mistake in the command line is named, and gives no figures" with scenarios {
  mistake = each(BadLine.all)
  with_tool(() => {
    answer = run_command(mistake.arguments)
    expect answer.exit_code == 2 and answer.stdout == ""
    expect answer.stderr.starts_with("matchodds: {mistake.message}")
  })
}

test "a match that would never end is refused, with the place where it gets stuck" with scenarios {
  with_tool(() => {
    expect run_command("1 1")
      == refused("set 1, at 6-6 in games, in the tiebreak, from 6-6 in points", "win")
    expect run_command("0 0% --set 4/tb5@3")
      == refused("set 1, at 3-3 in games, in the tiebreak, from 4-4 in points", "lose")
    expect run_command("0.000 0/250")
      == refused("set 1, at 6-6 in games, in the tiebreak, from 6-6 in points", "lose")
    expect run_command("1 1 --set 6/adv")
      == refused("set 1, at 5-5 in games, with no tiebreak", "win")
    expect run_command("1 1 --best-of 5 --set 6/game --final-set tb10")
      == refused("set 5, at 0-0 in games, in the tiebreak, from 9-9 in points", "win")
    expect run_command("1 1 --best-of 5 --set 6/game --final-set 6/adv")
      == refused("set 5, at 5-5 in games, with no tiebreak", "win")
  })
}

test "a match that's sure to end isn't refused, however long it may take" with scenarios {
  arguments = each("1 0.99999999999999999999999999 --set 6/adv", "1 1 --set 6/game", "1 0", "0.5 0")
  with_tool(() => {
    answer = run_command(arguments)
    expect answer.exit_code == 0
    expect answer.stdout.words().list().join(" ").ends_with("Wins the match 100.0000% 0.0000%")
  })
}

test "a refusal from a live score names the deuce that play is at or will reach" with scenarios {
  with_tool(() => {
    expect run_command("1 1 --score 6-4,6-6 --points 9-8 --serving b")
      == refused("set 2, at 6-6 in games, in the tiebreak, from 9-9 in points", "win")
    expect run_command("0 0 --set 6/adv --score 8-8 --points 40-0")
      == refused("set 1, at 8-8 in games, with no tiebreak", "lose")
    expect run_command("1 1 --score 5-3")
      == refused("set 2, at 6-6 in games, in the tiebreak, from 6-6 in points", "win")
  })
}

test "any one of the three options gives a live report" with scenarios {
  (option, first) = each(("--score 0-0", "A"), ("--points 0-0", "A"), ("--serving b", "B"))
  with_tool(() => {
    lines = run_command("0.65 0.6 {option}").stdout.lines().map(line => copy line)
    expect lines[0] == "Match:  best of 3 sets, and {first} serves first"
    expect lines[3] == "Score:  0-0, 0-0 in points, {first} to serve"
    expect lines[9] == "Wins the match   73.6502%  26.3498%"
  })
}

test "--first and --serving can both be given if they agree" with scenarios {
  with_tool(() => {
    answer = run_command("0.65 0.6 --score 7-6 --first b --serving a")
    expect answer.stdout.starts_with("Match:  best of 3 sets, and B serves first\n")
    expect answer == run_command("0.65 0.6 --score 7-6 {each("--first b", "--serving a")}")
  })
}

test "--stakes leaves a refusal or a mistake as it was" with scenarios {
  (arguments, exit_code, words) = each(
    ("0.65 0.6 --score 6-4,6-3", 2, "6-3"),
    ("0.65 0.6 --points 2-1", 2, "2-1"),
    ("0.65 0.6 --first a --serving b", 2, "disagrees"),
    ("1 1", 1, "set 1"),
    ("1 1 --score 6-4,5-4 --points AD-40", 1, "set 2"),
  )

  with_tool(() => {
    answer = run_command("{arguments} --stakes")
    expect answer.exit_code == exit_code and answer.stdout == "" and answer.stderr.contains(words)
    expect answer == run_command(arguments)
  })
}

test "a match that would never end is refused, even if one point could end it" with scenarios {
  with_tool(() => {
    expect run_command("1 1 --best-of 1 --score 5-4 --points 40-30 --stakes")
      == refused("set 1, at 6-6 in games, in the tiebreak, from 6-6 in points", "win")
  })
}
