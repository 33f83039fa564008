// Reads what the command printed, and checks it against the answers of the umpire's model.
import big { Nat }
import system
import server/scenarios { CommandResult }
import ../main { refused }
import ./residues { Residue }
import ./umpire { Format, OnServe, SetFormat }

fn number(digits: Str) -> Nat {
  Nat.parse_decimal(digits, system.no_limit) else panic("it's a number")
}

// Expects a percentage, with ten decimal places, to be `part / whole` to the nearest step.
fn expect_rounded(printed: Str, part: Nat, whole: Nat) {
  steps = Nat.from_u64(1_000_000_000_000)
  count = match printed {
    "<0.0000000001%" => Nat.zero()
    ">99.9999999999%" => copy steps
    else => number(printed.trim_suffix("%").replace(".", ""))
  }

  error = count.mul(whole).to_integer().sub(part.mul(steps).to_integer()).magnitude
  expect error.add(error).compare(whole) <= 0
  expect (printed == "0.0000000000%") == part.is_zero()
  expect (printed == "100.0000000000%") == (part == whole)
}

pub fn residue_of(fraction: Str) -> Residue {
  (top, bottom) = fraction.cut('/')
  Residue.read(top).over(Residue.read(bottom else "1"))
}

// Expects a line's fraction to be the model's chance, and its percentages to be that fraction's.
fn expect_line(label: Str, chance: Residue, percent_row: Str, fraction_row: Str) {
  fraction = fraction_row.strip_prefix("{label}: ") else panic("expected {label}: {fraction_row}")
  expect residue_of(fraction) == chance

  (top, bottom) = fraction.cut('/')
  (part, whole) = (number(top), number(bottom else "1"))
  expect part.gcd(whole) == Nat.from_u64(1)
  expect percent_row.starts_with("{label}  ")
  [for_a, for_b] = percent_row[label.size..].words().list() else panic("a row has two figures")
  expect_rounded(for_a, part, whole)
  expect_rounded(for_b, whole.checked_sub(part) else panic("a chance is at most 1"), whole)
}

// Expects a report with just these lines, and returns its heading.
pub fn expect_report(answer: CommandResult, expected: [(Text, Residue)]) -> Text {
  expect answer.exit_code == 0 and answer.stderr == ""
  [heading, percentages, fractions] =
    answer.stdout.split_text("\n\n") else panic("it has three parts")
  (percent_rows, fraction_rows) = (percentages.lines(), fractions.lines())
  expect percent_rows.size == expected.size + 1 and fraction_rows.size == expected.size + 1
  for at, (label, chance) in expected {
    expect_line(label, chance, percent_rows[at + 1], fraction_rows[at + 1])
  }

  heading
}

// Returns what follows the label, in its line of the table and then of the fractions.
pub fn figures_of(answer: CommandResult, label: Str) -> List<Text> {
  rests = answer.stdout.lines().filter_map(row => {
    row.strip_prefix("{label}  ") else row.strip_prefix("{label}: ")
  })

  rests.flat_map(rest => rest.words().map(word => copy word))
}

// Lists the target and the lead that the model plays a set's games to, and then its tiebreak.
fn races_in(set: SetFormat) -> List<Text> {
  games = "to {set.target} by {set.lead()}"
  :tiebreak(at, target) = set.ending else return [games]
  tiebreak = "to {target} by {umpire.tiebreak_lead}"
  if at == 0 { [tiebreak] } else { [games, tiebreak] }
}

// Expects the heading to give each target that the model plays to, followed by its lead.
pub fn expect_leads(heading: Str, format: Format) {
  var played: List<Text> = ["to {format.game_target} by {format.game_lead}"]
  if format.best_of > 1 and format.set != format.final_set { played += races_in(format.set) }
  played += races_in(format.final_set)

  words = heading.words().map(word => word.trim_suffix(","))
  var said = List<Text>()
  for at in 1..words.size {
    if words[at - 1] is "to" | "by" and words[at].to_int() is some(number) {
      said.push("{words[at - 1]} {number}")
    }
  }

  expect said.join(" ") == played.join(" ")
}

fn in_words(place: umpire.Place) -> Text {
  games = "set {place.set_number}, at {place.games[0]}-{place.games[1]} in games"
  if place.tiebreak_points is some([a, b]) {
    "{games}, in the tiebreak, from {a}-{b} in points"
  } else {
    "{games}, with no tiebreak"
  }
}

pub fn refused_at(place: umpire.Place, on_serve: OnServe) -> CommandResult {
  refused(in_words(place), if on_serve[0].0 == 0 { "lose" } else { "win" })
}
