fn order(rotation: Rotation, first: Player) -> Text {
  List.filled_by(9, played => rotation.server(first, played)).map(player => player.label).join("")
}

test "the serve order of a game, a set and a tiebreak" {
  expect order(:same_server, :b) == "BBBBBBBBB"
  expect order(:alternate, :a) == "ABABABABA"
  expect order(:alternate, :b) == "BABABABAB"
  expect order(:tiebreak, :a) == "ABBAABBAA"
  expect order(:tiebreak, :b) == "BAABBAABB"
}

test "the server is known at the tie of the longest race that can be asked for" {
  expect Rotation.tiebreak.server(:a, 2 * (1 << 56) + 1) == :b
}
