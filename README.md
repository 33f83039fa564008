# matchodds

Works out the exact chances of winning a tennis game, set and match, from each player's chance of
winning a point on serve. It uses recurrences on whole numbers of any size, and solves repeating ties
in closed form, so nothing is sampled or cut short.

Build it with `stet release -o out/matchodds`, and give it player A's chance and then player B's:

    $ out/matchodds 0.65 0.6
    Match:  best of 3 sets, and A serves first
    Game:   first to 4 points, by 2
    Set:    first to 6 games, by 2, with a tiebreak to 7, by 2, at 6-6

                                                 A         B
    Wins a point that A serves            65.0000%  35.0000%
    Wins a point that B serves            40.0000%  60.0000%
    Wins a game that A serves             82.9645%  17.0355%
    Wins a game that B serves             26.4271%  73.5729%
    Wins a set that A opens               66.3495%  33.6505%
    Wins a set that B opens               66.3495%  33.6505%
    Opens the set after one that A opens  45.3080%  54.6920%
    Opens the set after one that B opens  43.9672%  56.0328%
    Wins the match                        73.6502%  26.3498%

A chance can be written as `0.65`, `65%` or `13/20`. A player *opens* a set by serving first in it.

| Option | Default | Meaning |
|-|-|-|
| `--first a` or `b` | `a` | who serves first in the match |
| `--best-of N` | 3 | the most sets in the match, an odd number |
| `--set RULES` | `6/tb7` | how a set is won |
| `--final-set RULES` | the same | how the last possible set is won |
| `--game-points N` | 4 | the points that win a game |
| `--game-lead N` | 2 | the lead that a game takes: 2, or 1 for no-ad scoring |
| `--score SETS` | `0-0` | each set's games so far, such as `6-4,2-3` |
| `--points POINTS` | `0-0` | the points in the current game or tiebreak, such as `30-40` |
| `--serving a` or `b` | by `--first` | who serves the next point |
| `--stakes` | | also print the match's chances if each player wins the next point |
| `--places N` | 4 | decimal places in each percentage |
| `--fractions` | | also print A's chances as exact fractions |

| A set's RULES | Meaning |
|-|-|
| `6/tb7` | first to 6 games by two, with a tiebreak to 7 at 6-6 |
| `6/tb7@12` | the same, with the tiebreak at 12-12. It can come as early as 5-5 |
| `6/adv` | first to 6 games by two, with no tiebreak |
| `6/game` | first to 6 games, so one game decides 5-5 |
| `tb10` | just a tiebreak to 10 |

A tiebreak always takes a lead of two, whatever `--game-lead` is. So a tiebreak with a deciding point,
as in Fast4, can't be entered.

Any number in a set's RULES can be changed. Here are a five-set match with a longer final tiebreak,
and a no-ad match with a tiebreak in place of its third set:

    $ out/matchodds 68% 64% --first b --best-of 5 --final-set 6/tb10
    $ out/matchodds 2/3 3/5 --game-lead 1 --final-set tb10 --fractions

A match that could go on forever is refused:

    $ out/matchodds 1 1
    matchodds: this match would never end. Play gets stuck in set 1, at 6-6 in games, in the tiebreak, from 6-6 in points. Both players win every point that they serve, so neither can ever lead by two.

It exits with 1 for that, with 2 for a mistake in the command line, and with 3 if it can't write its
output.

Real formats take milliseconds. Larger ones aren't refused, but their time grows with about the cube
of a target, and with the digits in the chances. A game to 1,000 points or a best of 301 sets takes a
few seconds with chances of two digits. With 16 digits, they take about 20 seconds and 3 minutes.
A chance is put in its lowest terms first, so `0.650000000000000` is as quick as `13/20`.

## From a live score
With `--score`, `--points` or `--serving`, you get the chances from that score on:

    $ out/matchodds 0.65 0.6 --score 6-4,2-3 --points 30-40
    Match:  best of 3 sets, and A serves first
    Game:   first to 4 points, by 2
    Set:    first to 6 games, by 2, with a tiebreak to 7, by 2, at 6-6
    Score:  6-4 2-3, 30-40 in points, B to serve

                            A         B
    Wins this point  40.0000%  60.0000%
    Wins this game   12.3077%  87.6923%
    Wins this set    27.0581%  72.9419%
    Wins the match   75.4547%  24.5453%

- A's number always comes first. Every set but the last has to be finished, and if the last is too,
  the next stands at 0-0. A tiebreak counts as one game, so a set that's just a tiebreak is `0-0`
  until it's `1-0` or `0-1`.
- A game to 4 points takes the calls 0, 15, 30 and 40, and `AD-40` or `40-AD` if it needs a lead of
  two. A tiebreak, or a game to any other target, takes plain counts, such as `9-8`.
- `--serving` settles who served first. You can give `--first` as well, if the two agree.
- A score that the rules can't reach is a mistake, and so is a match that's already won. The message
  names the option, and quotes the set or the points at fault.
- Endless play is judged from the score. `1 1 --score 6-4,5-3` gets figures, since A serves it out.
- A score deep in a tie, such as 69-68, is as quick as any other.

## What's at stake on the next point
`--stakes` adds two lines to the live table. By itself, it gives the live report at 0-0.

    $ out/matchodds 0.65 0.6 --score 6-4,2-3 --points 30-40 --stakes
    ...
                                                A         B
    Wins this point                      40.0000%  60.0000%
    Wins this game                       12.3077%  87.6923%
    Wins this set                        27.0581%  72.9419%
    Wins the match                       75.4547%  24.5453%
    Wins the match if A wins this point  77.9754%  22.0246%
    Wins the match if B wins this point  73.7741%  26.2259%

- Each line supposes that the player named wins the next point, however unlikely that is. Its
  figures are those you'd get by asking again from the score after it, with the same first server.
  If the point ends the match, its winner has 100%.
- A point that can't happen may lead to endless play, in a match that's sure to end. Its line then
  says `endless`, and a note below the table says where play would get stuck. Try
  `1 1 --score 6-3,5-4 --points 40-AD --stakes`.
- It works the match out three times, so a very large format takes about three times as long.

## What's proved
These hold for every run that finishes. They don't say that one will, or how soon.

They cover the calculation, from the numbers that were read to the chances that come out. Reading
your text, putting your chances in their lowest terms and printing the report are only tested.

The claims judge the code by src/rulebook.stet, which has the rules of tennis, and src/scoring.stet,
which defines a chance by playing those rules out for any number of points or games. The serve orders
are in src/serving.stet, and the match's recurrence is in src/matches.stet. Read those to check what
"exact" means below.

- **It works out your match.** Once the command line has been accepted, both chances, the rules, the
  first server and any score that was read reach the calculation unchanged, and you get a report or a
  refusal.
- **A score is accepted just when play can reach it and the match isn't over.**
- **From a live score, the right player serves next,** counting every game from the match's start.
  `--serving` settles who must have served first, and `--first` is refused only if it disagrees.
- **From a live score, the four chances are exact,** however deep in a tie it is. The current set's
  follow from its current game's, and the match's from that set's and the set-by-set recurrence.
- **Each figure of the stakes is the match's chance from the score after that point,** with the same
  first server, or 100% for the point's winner if it ends the match. The next score is the one that
  the rules give, and play can reach it. A line is only `endless` if the match would be refused from
  there, and that never gets your own match refused or changes its four chances.
- **A game's, a tiebreak's and a set's chances are exact for your rules,** however long deuce goes
  on, and no share goes missing. So is the chance that the same player opens the next set.
- **The match's chances are exactly those of the set-by-set recurrence,** from the first server that
  you gave, with the final set's rules for the last possible set.
- **The right player serves, at a tie too.** One player serves a whole game, the server alternates
  by game, and a tiebreak's changes after the first point and then every two. A tiebreak counts as
  one game, and the other player opens the next set after an odd number of games.
- **You only get figures if there's no chance of playing forever.** Every game, tiebreak and set
  that they rest on is sure to end. A match that's refused gets no report, and exits with 1.
- **A match is only refused as endless if it would never end.** Play is sure to reach the tie that
  was found, and never to finish that set, from a live score too. It only happens when both players
  win every point on serve, or both lose every one. With no live score, their match is refused unless
  every set can be won by a lead of one game, as in `6/game`, and has no tiebreak.
- **Rounding goes to the nearest last digit,** or to the even one from halfway. It gives 0% or 100%
  only for a chance that's exactly that. A's and B's chances round to a total of 100%, or else to a
  pair such as `<1%` and `>99%`. That the report uses this rounding, at your `--places`, is only
  tested.
- **Lost output is never taken for success.** It only exits with 0 once it has written its output,
  and exits with 3 if that fails.

The proofs go a level at a time: a game from its points, a set from its games and a match from its
sets. That this comes to the same as following a whole match point by point is only tested. They
assume the claims of Stet's own libraries, such as its big numbers.

## What's only tested
- **Reading the command line.** The readers of chances and of a set's rules are compared with simple
  models, on every short text that's made from a few digits and the forms' other pieces. So is the
  reader of a game's calls. For small formats, the scores that are accepted, as text, are compared
  with those that a point-by-point model comes to.
- **That equal chances take the same time.** Decimals, percentages and fractions that are drawn at
  random, with padding or a common factor, have to be read in their lowest terms. The built program
  is timed on a few, with up to 130,000 zeros.
- **The words and digits.** That's turning a rounded chance into digits, reducing a fraction,
  putting each figure in its line and column, describing the rules and the score, and wording a
  refusal or a mistake.
- **The whole command.** It's compared with a separate model, which scores a match point by point,
  on small formats that are drawn at random and on one of full size. Each printed fraction has to be
  the model's, modulo a prime of 19 digits, each percentage has to be that fraction rounded, and a
  refusal has to match word for word. The heading has to give the target and the lead that the model
  plays each game, set and tiebreak to. The same is done from scores that the model plays its way to.
- **That the stakes match a second run to the digit,** where the next score is typed in, and so any
  deuce is `40-40`. They're compared with that run and with the model, from scores that the model
  plays its way to, and from every score of some tiny formats between sure servers.
- **That a live score of 0-0 gives the usual report's chance of the match,** or its refusal.

## What's checked on every run
That each chance which is read or printed lies from 0 to 1, that a set's tie comes where its rules
allow one, and that no game, tiebreak or set is played on from a score at which it's already over.
