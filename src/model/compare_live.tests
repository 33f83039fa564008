// Compares the live report with the umpire's model.
import server/scenarios { run_command }
import ../main { with_tool }
import ../odds { Player }
import ./arguments { called_points, live_arguments, written_sets }
import ./generators { SmallFormat, SmallServers, deadlocked_servers, play_at_random }
import ./printed { expect_leads, expect_report, refused_at }
import ./umpire { Card, Format, OnServe }

// Runs the command from the card's score, and compares all that it prints with the model's answers.
fn compare_live_with_umpire(format: Format, on_serve: OnServe, first: Player, card: Card) {
  board = card.board
  sets = written_sets(card)
  points = called_points(format, board)
  server = Player.all[board.server]
  arguments = live_arguments(format, on_serve, card)
  answer = run_command("{arguments} --serving {server.name}")
  expect run_command("{arguments} --first {first.name}") == answer
  expect run_command("{arguments} --first {first.other().name} --serving {server.name}").exit_code
    == 2

  if format.endless_place(on_serve, board) is some(place) {
    expect answer == refused_at(place, on_serve)
    return
  }

  contest = if format.tiebreak_at(board) is none { "game" } else { "tiebreak" }
  heading = expect_report(answer, [
    ("Wins this point", format.chance(on_serve, :wins_point, board)),
    ("Wins this {contest}", format.chance(on_serve, :wins_game, board)),
    ("Wins this set", format.chance(on_serve, :wins_set, board)),
    ("Wins the match", format.chance(on_serve, :wins_match, board)),
  ])

  expect_leads(heading, format)
  expect heading.contains("and {first.label} serves first\n")
  expect heading.ends_with("  {sets.join(" ")}, {points} in points, {server.label} to serve")
}

test "any small match agrees with the model from any score that play comes to" (
  servers: SmallServers,
  first: Player,
  small: SmallFormat,
  seed: u64,
  length: u8,
) with scenarios {
  format = small.format()
  card = play_at_random(format, first, seed, length)
  with_tool(() => compare_live_with_umpire(format, servers.on_serve(), first, card))
}

test "sure servers are stuck just where the model is, from any score that play comes to" (
  always_win: Bool,
  first: Player,
  small: SmallFormat,
  seed: u64,
) with scenarios {
  format = small.format()
  on_serve = deadlocked_servers(always_win)
  with_tool(() => {
    for length in [3, 10, 30, 100] {
      compare_live_with_umpire(format, on_serve, first, play_at_random(format, first, seed, length))
    }
  })
}
