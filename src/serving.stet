// Who serves each contest in a run of them. A contest is a point or a game.
import ./odds { Odds, Player }

pub type Rotation =
  | same_server  // the points of a game
  | alternate    // the games of a match
  | tiebreak     // the points of a tiebreak

// A count of both players' contests, so it can be twice as large as a score.
pub type Played = Int where it >= 0

// The serve order as an umpire would keep it, one contest at a time.
pub spec fn Rotation.umpires_server(self, first: Player, played: Int) -> Player {
  claim if played >= 0 {
    (result == first) == match self {
      :same_server => true
      :alternate => played % 2 == 0
      :tiebreak => played % 4 == 0 or played % 4 == 3
    }
  }

  if played <= 0 { return first }
  previous = @umpires_server(first, played - 1)
  changes = match self {
    :same_server => false
    :alternate => true
    :tiebreak => played % 2 == 1  // after the first point, and then every two
  }

  if changes { previous.other() } else { previous }
}

// Returns who serves once this many contests have been played.
pub fn Rotation.server(self, first: Player, played: Played) -> Player {
  claim result == @umpires_server(first, played)

  is_first = match self {
    :same_server => true
    :alternate => played % 2 == 0
    :tiebreak => played % 4 is 0 | 3
  }

  if is_first { first } else { first.other() }
}

// The odds of a contest if A serves it, or serves first in it, and if B does. Those of a point
// are called `point_odds`, and those of a game `game_odds`.
pub data ByServer { a: Odds, b: Odds }

pub fn ByServer.get(self, server: Player) -> read Odds {
  if server == :a { @a } else { @b }
}

// Whether both are real odds, and not 0 to 0.
pub spec fn ByServer.is_playable(self) -> Bool { @a.total_weight() > 0 and @b.total_weight() > 0 }

pub data Serving { first: Player, rotation: Rotation, contests: ByServer }

// The odds of the next contest, by the umpire's serve order.
pub spec fn Serving.umpires_odds(self, played: Int) -> Odds {
  if @rotation.umpires_server(@first, played) == :a { @contests.a } else { @contests.b }
}

// Returns the odds of the next contest, once this many have been played.
pub fn Serving.odds(self, played: Played) -> read Odds {
  claim result == @umpires_odds(played)

  @contests.get(@rotation.server(@first, played))
}
