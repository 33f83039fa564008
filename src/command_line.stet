// The command's options, and the match, the score and the first server that they ask about.
import cli
import ./board { Board }
import ./chance { Chance }
import ./notation { Mistake }
import ./odds { Odds, Player }
import ./race { Count, Race }
import ./rulebook
import ./rules { BestOf, GameRules, Lead, Rules, SetRules }
import ./serving { ByServer }

const usual_set = SetRules { race: Race { target: 6, tie_at: 6 }, decider: :tiebreak(7) }

// Works out the exact chances of winning a game, a set and a tennis match between players A and B.
//
// A set's RULES take one of these forms:
//   6/tb7      first to 6 games by two, with a tiebreak to 7 at 6-6
//   6/tb7@12   the same, with the tiebreak at 12-12
//   6/adv      first to 6 games by two, with no tiebreak
//   6/game     first to 6 games, so one game decides 5-5
//   tb10       just a tiebreak to 10
//
// A tiebreak always takes a lead of two, whatever --game-lead is.
//
// With --score, --points or --serving, the chances are from that score on. A's number comes first.
// A tiebreak counts as one game. A game to 4 points takes the calls 0, 15, 30 and 40, and AD-40 or
// 40-AD if it needs a lead of two. A tiebreak, or any other game, takes plain counts such as 9-8.
//
// --stakes adds the match's chances if A wins the next point, and if B does, however unlikely that
// is. With no score, it's for the match's first point.
//
// A player who serves first in a set "opens" it. The arguments are:
pub data Options {
  a: Chance,                  // A's chance of winning a point on serve, such as 0.65, 65% or 13/20
  b: Chance,                  // the same for B
  first: Player?,             // who serves first in the match: a, unless --serving settles it
  best_of: BestOf = 3,        // the most sets in the match, an odd number
  set: SetRules = usual_set,  // how a set is won
  final_set: SetRules?,       // how the last possible set is won, if it differs
  game_target: Count = 4,     // the points that win a game
  game_lead: Lead = 2,        // the lead that a game takes: 2, or 1 for no-ad scoring
  sets_text: Text?,           // each set's games in order, such as 6-4,2-3 (0-0 by default)
  points_text: Text?,         // the points in this game or tiebreak, such as 30-40 (0-0 by default)
  serving: Player?,           // who serves the next point
  stakes: Bool,               // also print the match's chances if each player wins the next point
  places: Size = 4,           // decimal places in each percentage
  fractions: Bool,            // also print A's chances as exact fractions
}

pub Options is cli.Cli {
  a as "A_SERVE",
  b as "B_SERVE",
  first as "--first",
  set as "--set RULES",
  final_set as "--final-set RULES",
  game_target as "--game-points",
  sets_text as "--score SETS",
  points_text as "--points POINTS",
  serving as "--serving"
}

// cli's `reject_repeats` only covers the options that take a value.
pub fn repeated_flag() -> Text? {
  flags: List<Text> = ["--fractions", "--stakes"]
  flags.first_where(flag => Env.args().count(argument => argument == flag) > 1)
}

pub fn Options.point_odds(self) -> ByServer { ByServer { a: Odds.of(:a, @a), b: Odds.of(:b, @b) } }

pub fn Options.rules(self) -> Rules {
  Rules {
    game: GameRules { target: @game_target, lead: @game_lead },
    set: @set,
    final_set: @final_set else @set,
    best_of: @best_of,
  }
}

// Returns who serves first in the match, if there's no --serving to settle it.
pub fn Options.first_server(self) -> Player { @first else :a }

pub fn Options.is_live(self) -> Bool {
  claim result
    == not (@sets_text is none and @points_text is none and @serving is none and not @stakes)

  @sets_text is not none or @points_text is not none or @serving is not none or @stakes
}

// Returns where the match stands, and who served first in it.
pub fn Options.live_score(self, rules: Rules) -> (Board, Player) {
  claim before notation.read_board(given, sets_text, points_text) {
    given == rules
      and sets_text == (@sets_text else "0-0")
      and points_text == (@points_text else "0-0")
  }

  claim if succeeds {
    any notation.read_board(_, _, _) returned board { board == result.0 }
  }

  claim if succeeds {
    rulebook.is_live(rules, result.0) and @allows_first(rules, result.0, result.1)
  }

  // A score that can be read is only refused if no first server fits the options.
  claim if fails {
    notation.read_board failed _ or any notation.read_board(_, _, _) returned board {
      not @allows_first(rules, board, :a) and not @allows_first(rules, board, :b)
    }
  }

  board = notation.read_board(rules, @sets_text else "0-0", @points_text else "0-0")
  server = @serving else return (board, @first_server())
  first = board.first_server(rules, server)
  if @first is some(given) and given != first {
    fail Mistake {
      message: "--serving {server.name} disagrees with --first {given.name}, "
        + "by which {server.other().label} serves at this score",
    }
  }

  (board, first)
}

// Whether this is the match that the command line asks about.
pub spec fn Options.asks_for(self, point_odds: ByServer, rules: Rules) -> Bool {
  point_odds.a.weight(:a) == @a.part.value()
    and point_odds.a.total_weight() == @a.whole.value()
    and point_odds.b.weight(:b) == @b.part.value()
    and point_odds.b.total_weight() == @b.whole.value()
    and rules.game.target == @game_target
    and rules.game.lead == @game_lead
    and rules.set == @set
    and rules.final_set == (@final_set else @set)
    and rules.best_of == @best_of
}

// Whether this first server fits --first and --serving, or is A if neither is given.
pub spec fn Options.allows_first(self, rules: Rules, board: Board, first: Player) -> Bool {
  server = @serving else return first == (@first else :a)
  rulebook.next_server(rules, board, first) == server and first == (@first else first)
}
