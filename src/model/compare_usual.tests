// Compares the usual report with the umpire's model.
import server/scenarios { run_command }
import ../main { with_tool }
import ../odds { Player }
import ./arguments { match_arguments }
import ./generators { SmallEnding, SmallFormat, SmallServers, deadlocked_servers, small_set }
import ./printed { expect_leads, expect_report, refused_at }
import ./residues { Residue }
import ./umpire { Format, OnServe, SetFormat, start_of_set }

// Returns each line that the report should have, with A's chance by the model.
fn umpires_lines(format: Format, on_serve: OnServe, first: Player) -> List<(Text, Residue)> {
  // The first game of this set is never a tiebreak.
  one_game = Format {
    ..format,
    best_of: 1,
    final_set: SetFormat { target: 1, ending: :deciding_game },
  }

  var asked: List<(Str, Str, Format, umpire.Question, Int)> = [
    ("Wins a point", "serves", one_game, :wins_point, 0),
    ("Wins a game", "serves", one_game, :wins_game, 0),
    ("Wins a set", "opens", format, :wins_set, 0),
  ]

  if format.best_of > 1 {
    asked.push(("Opens the set after one", "opens", format, :opens_next_set, 0))
    if format.final_set != format.set {
      asked.push(("Wins a final set", "opens", format, :wins_set, format.best_of / 2))
    }
  }

  var lines = List<(Text, Residue)>()
  for (what, verb, played, question, sets_each) in asked {
    for server, name in ["A", "B"] {
      lines.push(
        (
          "{what} that {name} {verb}",
          played.chance(on_serve, question, start_of_set(server, sets_each)),
        )
      )
    }
  }

  lines.push(("Wins the match", format.chance(on_serve, :wins_match, start_of_set(Int(first)))))
  lines
}

// Runs the command, and compares every figure that it prints, or its refusal, with the model's.
fn compare_with_umpire(format: Format, on_serve: OnServe, first: Player) {
  answer = run_command("{match_arguments(format, on_serve)} --first {first.name}")
  if format.endless_place(on_serve, start_of_set(Int(first))) is some(place) {
    expect answer == refused_at(place, on_serve)
  } else {
    expect_leads(expect_report(answer, umpires_lines(format, on_serve, first)), format)
  }
}

test "any small match agrees with an umpire's model" (
  servers: SmallServers,
  first: Player,
  small: SmallFormat,
) with scenarios {
  format = small.format()
  with_tool(() => compare_with_umpire(format, servers.on_serve(), first))
}

test "the command refuses just when the model can get stuck" with scenarios {
  endings: List<SmallEnding> = [:tiebreak(1, 2), :advantage, :deciding_game]
  format = Format {
    game_target: 2,
    game_lead: 2,
    set: small_set(2, each(endings)),
    final_set: small_set(2, each(endings)),
    best_of: each(1, 3, 5),
  }

  with_tool(() => {
    for a in [0, 2, 4] {
      for b in [0, 2, 4] { compare_with_umpire(format, [(a, 4), (b, 4)], :b) }
    }
  })
}

test "any small match between sure servers is stuck just where the model is" (
  always_win: Bool,
  first: Player,
  small: SmallFormat,
) with scenarios {
  format = small.format()
  on_serve = deadlocked_servers(always_win)
  with_tool(() => compare_with_umpire(format, on_serve, first))
}

test "a full five-set match agrees with an umpire's model" with scenarios {
  format = Format {
    game_target: 4,
    game_lead: 2,
    set: SetFormat { target: 6, ending: :tiebreak(6, 7) },
    final_set: SetFormat { target: 6, ending: :tiebreak(12, 10) },
    best_of: 5,
  }

  with_tool(() => compare_with_umpire(format, [(2, 4), (1, 4)], :a))
}
