// The rules of tennis, in the spec's words, for claims. Points make games, and games make sets.
// None of this runs, and the code that it judges mustn't share it.
//
// Each part in rulebook/ has one subject, and builds only on those before it:
//   winning        what wins a game, a tiebreak, a set and a match
//   legal_scores   which scores play can reach
//   serve_order    who serves
//   exact_chances  what it means for a chance to be exact
//   endless_play   when play is sure to go on forever
part rulebook/winning, rulebook/legal_scores, rulebook/serve_order
part rulebook/exact_chances, rulebook/endless_play

import ./board { Board }
import ./deadlock { Stuck }
import ./matches { Sets }
import ./odds { Odds, Player }
import ./race { Outcome, Parity }
import ./rules { GameRules, Rules, SetRules }
import ./score { Score }
import ./scoring { Finish, Scoring }
import ./serving { ByServer, Rotation, Serving }
