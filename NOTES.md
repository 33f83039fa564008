# Notes

## Open questions
- **Which leads can the rules ask for?** The spec says that a game "usually" takes a two-point lead.
  A game or a set here takes a lead of two or of one, which are the leads that tennis uses. A
  tiebreak always takes two.
- **Is a tie that nobody can win refused if the match can't reach it?** No. In a one-set match only
  the final set's rules count.
- **Should absurd sizes be refused?** The spec gives no limits, so there are none. A slip such as
  `--game-points 100000` or `--places 4294967296` runs with no message until it's stopped, and the
  second takes 1 GB of memory within 30 seconds. A limit would turn those into a mistake, with exit 2.

## Rules that must always hold
1. Every chance is the exact one that the scoring rules give. Nothing is sampled or cut short, and no
   share of the chance goes missing.
2. The right player serves: the server alternates by game, changes after a tiebreak's first point
   and then every two, and carries on from one set into the next.
3. If there's any chance of playing forever, I get no figures, and I'm told where play gets stuck.
   A match that's sure to end is never refused for that.
4. A printed figure is the exact chance, rounded once. It only says 0% or 100% when that's certain.
5. A chance or a rule that makes no sense is refused, and never guessed at.

## Other rules
- A tiebreak counts as one game, so whoever serves first in it receives first in the next set. That
  goes for a set that's just a tiebreak too.
- A tiebreak can't come earlier than one game short of the set's target, since a set could pass an
  earlier tie by.
- A chance above 1 with no percent sign, such as `65`, is refused and not taken as a percentage. So is
  an option that's given twice.
- A percentage that's halfway between two last digits goes to the even one, so each line adds up to
  100%. One that would wrongly round to 0% or 100% is printed as `<0.0001%` or `>99.9999%`.
- A refusal names the first deuce of the tiebreak or the advantage set that never ends, which is when
  both players are one short of its target.
- A set's figures are for a set that's played. They don't include the chance of getting that far.
- The final set has its own lines only if its rules differ from the other sets'.
