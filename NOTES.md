# Notes

## Rules that must always hold
1. Every chance is the exact one that the scoring rules give. Nothing is sampled or cut short, and
   A's and B's chances add up to 1.
2. The right player serves. The server alternates by game, from one set into the next too, and
   changes after a tiebreak's first point and then every two. A tiebreak counts as one game, even if
   it's the whole set, so whoever serves first in it receives first in the next set.
3. If there's any chance of playing forever, from the given score or else from 0-0, the command gives
   no figures and says where play gets stuck. A match that's sure to end from there is never refused
   for that, even if it has an endless tie that it can't reach.
4. A printed percentage is the exact chance, rounded once. One that's halfway between two last digits
   goes to the even one, so each line adds up to 100%. It only says 0% or 100% when that's certain,
   and is otherwise printed like `<0.0001%` or `>99.9999%`.
5. A chance or a rule that makes no sense is refused, and never guessed at. So `65` isn't taken for a
   percentage, and no option can be given twice.
6. A score is accepted just when play under the given rules can reach it and the match isn't over.
   Only the scoring rules decide that, so a break of serve is accepted even if the server's chance
   is 1.
7. From a score, the server and the chances are exactly those of the same match played on from it.
   At 0-0, the match's chance is the usual report's.
8. `--stakes` only ever adds to a live report. Each figure that it adds is the match's chance from
   asking again at the score after that point, with the same first server, however unlikely the point
   is. If the point ends the match, its winner has 100%. If asking again would be refused for endless
   play, the line says `endless` in place of each percentage and of its fraction, a note below the
   table says where play would get stuck, and the command still exits with 0.
9. The heading gives the lead that each game, set and tiebreak is really played to.
10. Equal chances give the same output in about the same time, however they're written. Every digit
    counts, so a chance is never taken for one that's only close to it.

## Other rules
- No size gets a warning, and neither `--places` nor a score in a tie has a limit. A slip such as
  `--game-points 100000` or `--places 4294967296` runs with no message until it's stopped.
- A one-set match uses `--final-set` if it's given, and `--set` then has no effect.
- A refusal names the first endless deuce that play is at or will reach, and counts sets from the
  match's start. From 0-0, that's when both players are one short of the tiebreak's or the advantage
  set's target. A set at 8-8 is still at 8-8 while its next game is being played.
- A score is written with no spaces, and `AD` in capitals. Every deuce of a game to 4 points is
  `40-40`. A tiebreak takes plain counts even if it's to 4.
- If a score has several mistakes, one is named. The sets are checked before the points, and those
  before the server.
