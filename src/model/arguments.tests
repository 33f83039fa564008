// Writes the model's formats and scores as a user would type them.
import ./umpire { Card, Format, OnServe, SetFormat }

pub fn set_argument(set: SetFormat) -> Text {
  match set.ending {
    :tiebreak(at, target) => "{set.target}/tb{target}@{at}"
    :advantage => "{set.target}/adv"
    :deciding_game => "{set.target}/game"
  }
}

pub fn match_arguments(format: Format, on_serve: OnServe) -> Text {
  [a, b] = on_serve
  "{a.0}/{a.1} {b.0}/{b.1} --best-of {format.best_of}"
    + " --game-points {format.game_target} --game-lead {format.game_lead}"
    + " --set {set_argument(format.set)} --final-set {set_argument(format.final_set)}"
    + " --places 10 --fractions"
}

pub fn called_points(format: Format, board: umpire.Board) -> Text {
  [a, b] = board.points
  if format.game_target != 4 or format.tiebreak_at(board) is not none { return "{a}-{b}" }
  calls = ["0", "15", "30", "40"]
  if min(a, b) < 3 { "{calls[a]}-{calls[b]}" } else { ["40-AD", "40-40", "AD-40"][a - b + 1] }
}

pub fn written_sets(card: Card) -> List<Text> {
  (card.finished + [card.board.games]).map(games => "{games[0]}-{games[1]}")
}

pub fn live_arguments(format: Format, on_serve: OnServe, card: Card) -> Text {
  "{match_arguments(format, on_serve)} --score {written_sets(card).join(",")}"
    + " --points {called_points(format, card.board)}"
}
