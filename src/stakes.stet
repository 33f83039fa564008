// What hangs on the next point: the match's odds once each player has won it.
import ./board { Board }
import ./live { LiveForecast }
import ./deadlock { Stuck }
import ./odds { Odds, Player }
import ./rulebook
import ./rules { Rules }
import ./serving { ByServer }

// How the match would go after a point. A point that has no chance can lead to an endless tie, even
// in a match that's sure to end.
pub type Prospect = ends(Odds) | endless(Stuck)

// The match's prospect if A wins the next point, and if B does.
pub data Stakes { a: Prospect, b: Prospect }

pub fn Stakes.get(self, winner: Player) -> read Prospect {
  if winner == :a { @a } else { @b }
}

// All that's worked out from a live score.
pub data Analysis { forecast: LiveForecast, stakes: Stakes? }

// Fails with Stuck if there's any chance of playing forever from this score.
pub fn analyze(
  point_odds: ByServer,
  rules: Rules,
  board: Board,
  first_server: Player,
  with_stakes: Bool,
) -> Analysis {
  proved require point_odds.is_playable() and rulebook.is_live(rules, board)

  // With the stakes or without, the forecast or the refusal is the one from this score. So a point
  // that's only supposed never gets a match refused.
  claim if succeeds {
    live.forecast(point_odds, rules, board, first_server) returned result.forecast
  }

  claim if fails Stuck(stuck) {
    live.forecast(point_odds, rules, board, first_server) failed stuck
  }

  // The stakes are worked out just if they're asked for, and each goes with its own player.
  claim if not with_stakes { live.forecast.calls.size <= 1 }
  claim if succeeds { (result.stakes is not none) == with_stakes }
  claim if succeeds and result.stakes is some(found) {
    prospect(point_odds, rules, board, first_server, :a) returned found.a
      and prospect(point_odds, rules, board, first_server, :b) returned found.b
  }

  forecast = live.forecast(point_odds, rules, board, first_server)
  if not with_stakes { return Analysis { forecast, stakes: none } }
  a = prospect(point_odds, rules, board, first_server, :a)
  b = prospect(point_odds, rules, board, first_server, :b)
  Analysis { forecast, stakes: Stakes { a, b } }
}

// Asks again, from the score once this player has won the next point.
fn prospect(
  point_odds: ByServer,
  rules: Rules,
  board: Board,
  first_server: Player,
  winner: Player,
) -> Prospect {
  proved require point_odds.is_playable() and rulebook.is_live(rules, board)

  // It's the answer from the rulebook's next score, unless the point wins the match.
  claim any Board.after_point(_, _, _) returned after {
    rulebook.is_after_point(rules, board, winner, after)
      and if after is some(next) {
        match result {
          :ends(odds) => any live.forecast(given_odds, given_rules, from, first) returned again {
            (given_odds, given_rules, from, first) == (point_odds, rules, next, first_server)
              and odds == again.whole_match
          }
          :endless(stuck) => live.forecast(point_odds, rules, next, first_server) failed stuck
        }
      } else {
        result is :ends(odds) and odds.is_all_for(winner)
      }
  }

  // A line only goes without figures between servers who always win, or always lose.
  claim if result is :endless(_) { rulebook.is_deadlock(point_odds) }

  next = board.after_point(rules, winner) else return :ends(Odds.sure_win(winner))
  forecast = live.forecast(point_odds, rules, next, first_server) catch stuck {
    return :endless(stuck)
  }

  :ends(forecast.whole_match)
}
