// What hangs on the next point: the match's odds once each player has won it.
import ./board { Board }
import ./deadlock { Stuck }
import ./live
import ./odds { Odds, Player }
import ./rulebook
import ./rules { Rules }
import ./serving { ByServer }

// How the match would go after a point. A point that has no chance can lead to an endless tie, even
// in a match that's sure to end.
pub type Prospect = ends(Odds) | endless(Stuck)

// The match's prospect if A wins the next point, and if B does.
pub data Stakes { a: Prospect, b: Prospect }

pub fn Stakes.get(self, winner: Player) -> read Prospect {
  if winner == :a { @a } else { @b }
}

// This can't fail, so a point that's only supposed never gets a match refused.
pub fn Stakes.at(point_odds: ByServer, rules: Rules, board: Board, first_server: Player) -> Stakes {
  proved require point_odds.is_playable() and rulebook.is_live(rules, board)

  // Each prospect goes with its own player.
  claim prospect(point_odds, rules, board, first_server, :a) returned result.a
    and prospect(point_odds, rules, board, first_server, :b) returned result.b

  Stakes {
    a: prospect(point_odds, rules, board, first_server, :a),
    b: prospect(point_odds, rules, board, first_server, :b),
  }
}

// Asks again, from the score once this player has won the next point.
fn prospect(
  point_odds: ByServer,
  rules: Rules,
  board: Board,
  first_server: Player,
  winner: Player,
) -> Prospect {
  proved require point_odds.is_playable() and rulebook.is_live(rules, board)

  // It's the answer from the rulebook's next score, unless the point wins the match.
  claim any Board.after_point(_, _, _) returned after {
    rulebook.is_after_point(rules, board, winner, after)
      and if after is some(next) {
        match result {
          :ends(odds) => any live.forecast(given_odds, given_rules, from, first) returned again {
            (given_odds, given_rules, from, first) == (point_odds, rules, next, first_server)
              and odds == again.whole_match
          }
          :endless(stuck) => live.forecast(point_odds, rules, next, first_server) failed stuck
        }
      } else {
        result is :ends(odds) and odds.is_all_for(winner)
      }
  }

  // A line only goes without figures between servers who always win, or always lose.
  claim if result is :endless(_) { rulebook.is_deadlock(point_odds) }

  next = board.after_point(rules, winner) else return :ends(Odds.sure_win(winner))
  forecast = live.forecast(point_odds, rules, next, first_server) catch stuck {
    return :endless(stuck)
  }

  :ends(forecast.whole_match)
}
