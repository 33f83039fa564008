# matchodds

Works out the exact chances of winning a tennis game, set and match, from each player's chance of
winning a point on serve. It uses recurrences on whole numbers of any size, and solves repeating ties
in closed form, so nothing is sampled or cut short.

Build it with `stet release -o out/matchodds`, and give it player A's chance and then player B's:

    $ out/matchodds 0.65 0.6
    Match:  best of 3 sets, and A serves first
    Game:   first to 4 points, by 2
    Set:    first to 6 games, by 2, with a tiebreak to 7 at 6-6

                                                 A         B
    Wins a point that A serves            65.0000%  35.0000%
    Wins a point that B serves            40.0000%  60.0000%
    Wins a game that A serves             82.9645%  17.0355%
    Wins a game that B serves             26.4271%  73.5729%
    Wins a set that A opens               66.3495%  33.6505%
    Wins a set that B opens               66.3495%  33.6505%
    Opens the set after one that A opens  45.3080%  54.6920%
    Opens the set after one that B opens  43.9672%  56.0328%
    Wins the match                        73.6502%  26.3498%

A chance can be written as `0.65`, `65%` or `13/20`. A player *opens* a set by serving first in it.

| Option | Default | Meaning |
|-|-|-|
| `--first a` or `b` | `a` | who serves first |
| `--best-of N` | 3 | the most sets in the match, an odd number |
| `--set RULES` | `6/tb7` | how a set is won |
| `--final-set RULES` | the same | how the last possible set is won |
| `--game-points N` | 4 | the points that win a game |
| `--game-lead N` | 2 | the lead that a game takes: 2, or 1 for no-ad scoring |
| `--places N` | 4 | decimal places in each percentage |
| `--fractions` | | also print A's chances as exact fractions |

| A set's RULES | Meaning |
|-|-|
| `6/tb7` | first to 6 games by two, with a tiebreak to 7 at 6-6 |
| `6/tb7@12` | the same, with the tiebreak at 12-12. It can come as early as 5-5 |
| `6/adv` | first to 6 games by two, with no tiebreak |
| `6/game` | first to 6 games, so one game decides 5-5 |
| `tb10` | just a tiebreak to 10 |

Any of those numbers can be changed. Here are a five-set match with a longer final tiebreak, and a
no-ad match with a tiebreak in place of its third set:

    $ out/matchodds 68% 64% --first b --best-of 5 --final-set 6/tb10
    $ out/matchodds 2/3 3/5 --game-lead 1 --final-set tb10 --fractions

A match that could go on forever is refused:

    $ out/matchodds 1 1
    matchodds: this match would never end. Play gets stuck in set 1, at 6-6 in games, in the tiebreak, from 6-6 in points. Both players win every point that they serve, so neither can ever lead by two.

It exits with 1 for that, with 2 for a mistake in the command line, and with 3 if it can't write its
output. Real formats take milliseconds. Larger ones aren't refused, but their time grows with about
the cube of a target: a game to 1,000 points takes a few seconds, and so does a best of 301 sets.

## What's proved
These hold for every run that finishes.
- The solver that games, tiebreaks and sets share gives exactly the chances of the score-by-score
  recurrence, from the odds of each point or game and the result of the tie. No share goes missing.
- The closed form for a repeating tie solves that tie's endless recurrence.
- The solver keeps to the serve order that it's given: one server throughout, each in turn, or a
  change after the first point and then every two.
- From the results of a set, the match's chances are exactly those of the set-by-set recurrence, in
  which the other player opens the next set after an odd number of games.
- A match is refused as endless just when both players win every point on serve, or both lose every
  one, and one of its sets takes a lead of two.
- Rounding is off by at most half a step, and gives 0% or 100% only for a chance that's exactly that.

## What's only tested
- That each game, tiebreak, set and match is given the right targets, serve order and tie for your
  rules, that the refusal above covers just the matches that could go on forever, and that it names
  the right place. The whole command is compared with a separate model, which scores a match point by
  point.
- Reading chances and rules, turning a rounded chance into digits, reducing fractions, and putting
  each figure on the right line of the report.

That each printed chance lies from 0 to 1 is checked on every run.
