// Which scores play can reach.
part of rulebook

// Whether a match can begin with these finished sets, and still go on.
pub spec fn can_go_on_after(rules: Rules, sets: [Score]) -> Bool {
  not wins_match(rules, max(sets_won(sets, :a), sets_won(sets, :b)))
    and every at, games in sets { set_finish(set_after(rules, at)).can_end_at(games.value()) }
}

// Whether it can go on to these games in its next set, and that set isn't over.
pub spec fn can_be_in_set(rules: Rules, finished: [Score], games: Score) -> Bool {
  can_go_on_after(rules, finished)
    and set_finish(set_after(rules, finished.size)).can_be_open_at(games.value())
}

// Whether play can reach this board, and the match isn't over there.
pub spec fn is_live(rules: Rules, board: Board) -> Bool {
  can_be_in_set(rules, board.finished, board.games)
    and current_game_finish(rules, board).can_be_open_at(board.points.value())
}
