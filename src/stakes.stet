// What hangs on the next point: the match's odds once each player has won it.
import ./board { Board }
import ./live { Forecast }
import ./matches { Stuck }
import ./odds { Odds, Player }
import ./rulebook
import ./rules { Rules }
import ./serving { ByServer }

// How the match would go after a point. A point that has no chance can lead to an endless tie, even
// in a match that's sure to end.
pub type Prospect = ends(Odds) | endless(Stuck)

// The match's prospect if A wins the next point, and if B does.
pub data Stakes { a: Prospect, b: Prospect }

pub fn Stakes.get(self, winner: Player) -> read Prospect {
  if winner == :a { @a } else { @b }
}

// All that's worked out from a live score.
pub data Analysis { forecast: Forecast, stakes: Stakes? }

// Fails with Stuck if there's any chance of playing forever from this score.
pub fn analyze(
  points: ByServer,
  rules: Rules,
  board: Board,
  first_server: Player,
  with_stakes: Bool,
) -> Analysis {
  proved require points.is_playable() and rulebook.is_live(rules, board)

  forecast = live.forecast(points, rules, board, first_server)
  if not with_stakes { return Analysis { forecast, stakes: none } }
  a = prospect(points, rules, board, first_server, :a)
  b = prospect(points, rules, board, first_server, :b)
  Analysis { forecast, stakes: Stakes { a, b } }
}

// Asks again, from the score once this player has won the next point.
fn prospect(
  points: ByServer,
  rules: Rules,
  board: Board,
  first_server: Player,
  winner: Player,
) -> Prospect {
  proved require points.is_playable() and rulebook.is_live(rules, board)

  next = board.after_point(rules, winner) else return :ends(live.sure_win(winner))
  forecast = live.forecast(points, rules, next, first_server) catch stuck { return :endless(stuck) }
  :ends(forecast.whole_match)
}
