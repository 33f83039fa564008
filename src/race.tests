import ./helpers { a_wins, odds_of }
import ./serving { ByServer, Rotation }

// A serves first, and wins a contest with the first chance on serve and the second on return.
fn serving_of(rotation: Rotation, on_serve: Str, on_return: Str) -> Serving {
  Serving {
    first: :a,
    rotation,
    contests: ByServer { a: odds_of(:a, on_serve), b: odds_of(:a, on_return) },
  }
}

fn a_wins_with_deuce(target: Count, serving: Serving) -> Text? {
  a_wins((try Race.to(target).play_with_deuce(serving)).odds())
}

test "a race to four with deuce has the textbook chance" {
  // p^4 (1 + 4q + 10q^2) + 20 p^3 q^3 p^2 / (p^2 + q^2)
  expect a_wins_with_deuce(4, serving_of(:same_server, "0.6", "0")) == "29889/40625"
  expect a_wins_with_deuce(4, serving_of(:same_server, "0.5", "0")) == "1/2"
}

test "a race to one starts at deuce" {
  expect a_wins_with_deuce(1, serving_of(:same_server, "0.6", "0")) == "9/13"
}

test "a race that nobody can lead by two has no outcome" {
  expect a_wins_with_deuce(each(1, 2, 7), serving_of(each(Rotation.alternate, :tiebreak), "1", "0"))
    is none
}

test "an outcome is split by the length of the race" {
  // Of the 3 * 4 * 2 shares, 2-0 has 2 * 1 * 2, 0-2 has 1 * 3 * 2, and the decider splits the rest.
  outcome = Race.to(2).play_with_decider(serving_of(:alternate, "2/3", "1/4"), odds_of(:a, "1/2"))
  expect "{outcome.even.a} {outcome.even.b} {outcome.odd.a} {outcome.odd.b}" == "4 6 7 7"
}

test "a late tie is only reached by level play" {
  // A fair race is level after each pair half of the time, and A always wins the decider.
  race = Race { target: 1, tie_at: 3 }
  outcome = race.play_with_decider(serving_of(:alternate, "1/2", "1/2"), odds_of(:a, "1"))
  expect a_wins(outcome.odds()) == "9/16"
}
