// Lemmas about a race that has one server, as a game does.
part of race

spec fn Setup.won_from(self, player: Player, own: Int, other: Int) -> Int {
  (a, b) = if player == :a { (own, other) } else { (other, own) }
  @weight_from(player, :even, a, b) + @weight_from(player, :odd, a, b)
}

proof fn chance_carries_through(setup: Setup, player: Player, own: Int, other: Int) {
  require own >= 0, other >= 0, max(own, other) <= setup.race.highest_open(own + other)
  claim if setup.serving.rotation == :same_server
      and setup.has_chance_in_contest(player) == setup.tie.gives_chance(player) {
    (setup.won_from(player, own, other) > 0) == setup.has_chance_in_contest(player)
  }

  if setup.serving.rotation == :same_server {
    if setup.has_chance_in_contest(player) and setup.tie.gives_chance(player) {
      may_win_every_contest(setup, player, own, other)
    }

    if not setup.has_chance_in_contest(player) and not setup.tie.gives_chance(player) {
      loses_every_contest(setup, player, own, other)
    }
  }
}

proof fn may_win_every_contest(setup: Setup, player: Player, own: Int, other: Int) {
  require setup.serving.rotation == :same_server, own >= 0, other >= 0
  require other < setup.race.target or other <= own + 1
  require setup.has_chance_in_contest(player), setup.tie.gives_chance(player)
  claim setup.won_from(player, own, other) > 0
  decreases 2 * setup.race.tie_at - own - other

  total_is_positive(setup, own + other)
  if own + other < 2 * setup.race.tie_at { may_win_every_contest(setup, player, own + 1, other) }
}

proof fn loses_every_contest(setup: Setup, player: Player, own: Int, other: Int) {
  require setup.serving.rotation == :same_server, own >= 0, other >= 0
  require own < setup.race.target or own <= other + 1
  require not setup.has_chance_in_contest(player), not setup.tie.gives_chance(player)
  claim setup.won_from(player, own, other) == 0
  decreases 2 * setup.race.tie_at - own - other

  if own + other < 2 * setup.race.tie_at { loses_every_contest(setup, player, own, other + 1) }
}

proof fn total_is_positive(setup: Setup, played: Int) {
  require setup.serving.rotation == :same_server, played >= 0
  require setup.serving.umpires_odds(0).total_weight() > 0, setup.tie.total_weight() > 0
  claim setup.total_from(played) > 0
  decreases 2 * setup.race.tie_at - played

  if played < 2 * setup.race.tie_at { total_is_positive(setup, played + 1) }
}
