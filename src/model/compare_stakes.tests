// Compares the stakes with the umpire's model, and with running the command again.
import server/scenarios { run_command }
import ../main { with_tool }
import ../odds { Player }
import ./arguments { live_arguments }
import ./generators { SmallEnding, SmallFormat, SmallServers, every_card, play_at_random }
import ./printed { figures_of, refused_at, residue_of }
import ./umpire { Card, Format, OnServe }

// Runs the command with --stakes from the card's score. Compares each new line with asking again
// from the model's next score, and with the model's own answer there.
fn compare_stakes(format: Format, on_serve: OnServe, first: Player, card: Card) {
  arguments = live_arguments(format, on_serve, card)
  answer = run_command("{arguments} --serving {Player.all[card.board.server].name} --stakes")
  plain = run_command("{arguments} --first {first.name}")
  if plain.exit_code != 0 {
    expect answer == plain
    return
  }

  expect answer.exit_code == 0 and answer.stderr == ""
  var notes = List<Text>()
  for at, winner in Player.all {
    figures = figures_of(answer, "Wins the match if {winner.label} wins this point")
    next = format.marked(card, at) else {
      (all, nothing) = ("100.0000000000%", "0.0000000000%")
      expect figures.join(" ") == if at == 0 { "{all} {nothing} 1" } else { "{nothing} {all} 0" }
      continue
    }

    again = run_command("{live_arguments(format, on_serve, next)} --first {first.name}")
    if format.endless_place(on_serve, next.board) is some(place) {
      expect again == refused_at(place, on_serve) and figures.join(" ") == "endless endless endless"
      why = again.stderr.trim_prefix("matchodds: this match would never end. ").trim()
      notes.push("If {winner.label} wins this point, the match never ends. {why}")
    } else {
      expect figures.size == 3 and figures == figures_of(again, "Wins the match")
      expect residue_of(figures[2]) == format.chance(on_serve, :wins_match, next.board)
    }
  }

  // Apart from the widths of the columns, all else is as it is without --stakes.
  rows = answer.stdout.lines()
  expect rows.filter(row => row.starts_with("If ")).join("\n") == notes.join("\n")
  others = rows.filter(row => not row.contains("wins this point")).join("\n")
  expect others.words().list() == plain.stdout.words().list()
}

test "the stakes are what asking again gives, from any score that play comes to" (
  servers: SmallServers,
  first: Player,
  small: SmallFormat,
  seed: u64,
  length: u8,
) with scenarios {
  format = small.format()
  card = play_at_random(format, first, seed, length)
  with_tool(() => compare_stakes(format, servers.on_serve(), first, card))
}

// Scores that are drawn at random seldom have a point that leads sure servers to an endless tie.
test "the stakes between sure servers are what asking again gives, at every score" with scenarios {
  endings: List<SmallEnding> = [:tiebreak(1, 1), :advantage, :deciding_game]
  set = (1, each(endings))
  final_set = (1, each(endings))
  format = SmallFormat { game: (1, each(1, 2)), set, final_set, best_of: 3 }.format()
  held = each(0, 1)
  with_tool(() => {
    for card in every_card(format, 2) { compare_stakes(format, [(held, 1), (held, 1)], :a, card) }
  })
}
