# matchodds

matchodds is a command for tennis analysts. You give it each player's chance of winning a point on
serve, and it works out their exact chances of winning a game, a set and the match, from the start or
from a live score. It allows for deuce going on for any length of time, and nothing is sampled or cut
short.

## Running it
Build it with `stet release -o out/matchodds`, and give it player A's chance and then player B's:

    $ out/matchodds 0.65 0.6
    Match:  best of 3 sets, and A serves first
    Game:   first to 4 points, by 2
    Set:    first to 6 games, by 2, with a tiebreak to 7, by 2, at 6-6

                                                 A         B
    Wins a point that A serves            65.0000%  35.0000%
    Wins a point that B serves            40.0000%  60.0000%
    Wins a game that A serves             82.9645%  17.0355%
    Wins a game that B serves             26.4271%  73.5729%
    Wins a set that A opens               66.3495%  33.6505%
    Wins a set that B opens               66.3495%  33.6505%
    Opens the set after one that A opens  45.3080%  54.6920%
    Opens the set after one that B opens  43.9672%  56.0328%
    Wins the match                        73.6502%  26.3498%

Here A wins 65% of the points that A serves, and B wins 60% of those that B serves. A chance can be
written as `0.65`, `65%` or `13/20`.

The heading gives the rules that were used. Each line below it names something that one of the
players will do. Column A has the chance that A does it, and column B the chance that B does, so a
line adds up to 100%. In this match, A holds serve in 82.9645% of games, breaks B's serve in
26.4271%, and has a 73.6502% chance of winning.

A player *opens* a set by serving its first game. Who opens the next set depends on how many games
that one lasts: after a set that A opens, A has a 45.3080% chance of opening again. A set's figures
suppose that it's played, and don't include the chance of getting that far. The final set gets lines
of its own only if its rules differ from the other sets'.

## Options
| Option | Default | Meaning |
|-|-|-|
| `--first a` or `b` | `a` | who serves first in the match |
| `--best-of N` | 3 | the most sets in the match, an odd number |
| `--set RULES` | `6/tb7` | how a set is won |
| `--final-set RULES` | the same | how the last possible set is won |
| `--game-points N` | 4 | the points that win a game |
| `--game-lead N` | 2 | the lead that a game takes: 2, or 1 for no-ad scoring |
| `--score SETS` | `0-0` | each set's games so far, such as `6-4,2-3` |
| `--points POINTS` | `0-0` | the points in the current game or tiebreak, such as `30-40` |
| `--serving a` or `b` | by `--first` | who serves the next point |
| `--stakes` | | also print the match's chances if each player wins the next point |
| `--places N` | 4 | decimal places in each percentage |
| `--fractions` | | also print A's chances as exact fractions |

A set's RULES take one of these forms:

| RULES | Meaning |
|-|-|
| `6/tb7` | first to 6 games by two, with a tiebreak to 7 at 6-6 |
| `6/tb7@12` | the same, with the tiebreak at 12-12 |
| `6/adv` | first to 6 games by two, with no tiebreak |
| `6/game` | first to 6 games, so one game decides 5-5 |
| `tb10` | just a tiebreak to 10 |

A tiebreak always takes a lead of two, whatever `--game-lead` is. So a tiebreak with a deciding point,
as in Fast4, can't be entered.

Any number in a set's RULES can be changed, but a tiebreak can't come earlier than one game short of
the set's target, which is 5-5 in a set to 6. Here are a five-set match with a longer final tiebreak,
and a no-ad match with a tiebreak in place of its third set:

    $ out/matchodds 68% 64% --first b --best-of 5 --final-set 6/tb10
    $ out/matchodds 2/3 3/5 --game-lead 1 --final-set tb10 --fractions

## Endless matches, exit codes and speed
If both players win every point on serve, or both lose every one, a tie that takes a lead of two
never ends. A match that would come to such a tie is refused:

    $ out/matchodds 1 1
    matchodds: this match would never end. Play gets stuck in set 1, at 6-6 in games, in the tiebreak, from 6-6 in points. Both players win every point that they serve, so neither can ever lead by two.

The command exits with 1 for that, with 2 for a mistake in the command line, and with 3 if it can't
write its output.

Real formats take milliseconds. Larger ones aren't refused, but their time grows with about the cube
of a target, and with the digits in the chances. A game to 1,000 points or a best of 301 sets takes a
few seconds with chances of two digits. With 16 digits, they take about 20 seconds and 3 minutes.
A chance is put in its lowest terms first, so `0.650000000000000` is as quick as `13/20`.

## From a live score
With `--score`, `--points` or `--serving`, you get the chances from that score on:

    $ out/matchodds 0.65 0.6 --score 6-4,2-3 --points 30-40
    Match:  best of 3 sets, and A serves first
    Game:   first to 4 points, by 2
    Set:    first to 6 games, by 2, with a tiebreak to 7, by 2, at 6-6
    Score:  6-4 2-3, 30-40 in points, B to serve

                            A         B
    Wins this point  40.0000%  60.0000%
    Wins this game   12.3077%  87.6923%
    Wins this set    27.0581%  72.9419%
    Wins the match   75.4547%  24.5453%

- A's number always comes first. Every set but the last has to be finished, and if the last is too,
  the next stands at 0-0. A tiebreak counts as one game, so a set that's just a tiebreak is `0-0`
  until it's `1-0` or `0-1`.
- A game to 4 points takes the calls 0, 15, 30 and 40, and `AD-40` or `40-AD` if it needs a lead of
  two. A tiebreak, or a game to any other target, takes plain counts, such as `9-8`.
- `--serving` settles who served first. You can give `--first` as well, if the two agree.
- A score that the rules can't reach is a mistake, and so is a match that's already won. The message
  names the option, and quotes the set or the points at fault.
- Endless play is judged from the score. `1 1 --score 6-4,5-3` gets figures, since A serves it out.
- A score deep in a tie, such as 69-68, is as quick as any other.

## What's at stake on the next point
`--stakes` adds two lines to the live table. By itself, it gives the live report at 0-0.

    $ out/matchodds 0.65 0.6 --score 6-4,2-3 --points 30-40 --stakes
    Match:  best of 3 sets, and A serves first
    Game:   first to 4 points, by 2
    Set:    first to 6 games, by 2, with a tiebreak to 7, by 2, at 6-6
    Score:  6-4 2-3, 30-40 in points, B to serve

                                                A         B
    Wins this point                      40.0000%  60.0000%
    Wins this game                       12.3077%  87.6923%
    Wins this set                        27.0581%  72.9419%
    Wins the match                       75.4547%  24.5453%
    Wins the match if A wins this point  77.9754%  22.0246%
    Wins the match if B wins this point  73.7741%  26.2259%

- Each line supposes that the player named wins the next point, however unlikely that is. Its
  figures are those you'd get by asking again from the score after it, with the same first server.
  If the point ends the match, its winner has 100%.
- A point that can't happen may lead to endless play, in a match that's sure to end. Its line then
  says `endless`, and a note below the table says where play would get stuck. Try
  `1 1 --score 6-3,5-4 --points 40-AD --stakes`.
- It works the match out three times, so a very large format takes about three times as long.

## What's proved
The program is written in Stet, whose compiler proves the statements below for every input. They
cover the calculation, from the numbers that were read to the chances that come out.

- **It works out the match that you asked about.** Once the command line has been accepted, both
  chances, the rules, the first server and any score reach the calculation just as they were read,
  and you get a report or a refusal.
- **The chances are exact.** That goes for a game, a tiebreak and a set, however long deuce lasts,
  and for who opens the next set. The match's chances follow exactly from those of its sets, with
  your first server, and with the final set's rules for the last possible set. The four chances from
  a live score are exact too, however deep in a tie it is. A's and B's chances always add up to 100%.
- **The right player serves.** One player serves a whole game, and the server alternates by game
  from the start of the match, with a tiebreak counting as one game. In a tiebreak, serve changes
  after the first point and then every two. `--serving` settles who must have served first, and
  `--first` is refused only if it disagrees.
- **A score is accepted just when play can reach it and the match isn't over.**
- **You only get figures if the match is sure to end, and it's only called endless if it never
  would.** Play is then sure to reach the tie that was found and never to finish that set, and the
  command prints no report and exits with 1. That only happens when both players win every point on
  serve, or both lose every one. With no live score, their match is refused unless every set can be
  won by a lead of one game and has no tiebreak, as in `6/game`.
- **Each figure that `--stakes` adds is the match's chance from the score after that point,** with
  the same first server, or 100% for the point's winner if it ends the match. That score is the one
  that the rules give, and play can reach it. A line is only `endless` if the match would be refused
  from there, and that never gets your own match refused or changes its four chances.
- **Rounding goes to the nearest last digit,** or to the even one from halfway. It gives 0% or 100%
  only for a chance that's exactly that. A's and B's chances round to a total of 100%, or else to a
  pair such as `<1%` and `>99%`. That the report uses this rounding, at your `--places`, is only
  tested.
- **Lost output is never taken for success.** The command only exits with 0 once it has written its
  output, and exits with 3 if that fails.

These hold for every run that finishes. They don't say that one will, or how soon. They also assume
that Stet's own libraries, such as its arithmetic on large numbers, do what they claim.

A few things are checked on every run, and not proved: that each chance which is read or printed lies
from 0 to 1, that a set's tie comes where its rules allow one, and that no game, tiebreak or set is
played on from a score at which it's already over.

## What's only tested
Many of the tests compare the command with a separate, slow model, which scores a match point by
point as an umpire would.

- **That the levels fit together.** The proofs go a level at a time: a game from its points, a set
  from its games and a match from its sets. To test that this is the same as following a whole match
  point by point, the command is compared with the model on small formats that are drawn at random,
  from 0-0 and from live scores, and on one format of full size. Each printed fraction has to be the
  model's, though the two are only compared by their remainders on division by a prime of 19 digits.
- **Reading what you type.** The readers of chances, of a set's rules and of calls such as `30-40`
  are tried on every short text that's made from a few digits and their other pieces. For small
  formats, the typed scores that are accepted have to be those that the model can reach.
- **Putting a chance in its lowest terms, so that equal chances take the same time.** This is tried
  on random decimals, percentages and fractions with needless zeros or a common factor. The built
  program is timed on a few, with up to 130,000 zeros.
- **Printing.** That's turning a rounded chance into digits, reducing a fraction, putting each figure
  in its line and column, describing the rules and the score, and wording a refusal or a mistake. In
  the comparisons with the model, each percentage has to be its fraction rounded, the heading has to
  give the targets and leads that the model played to, and a refusal has to match word for word.
- **That two ways of asking agree.** A live score of 0-0 has to give the same chance of the match as
  no score does, or the same refusal. The stakes have to match the model, and to match to the digit a
  second run with the next score typed in, where any deuce is `40-40`. That's tried from random
  scores, and from every score of some tiny formats in which the server always wins or always loses.

## Where things are
To check what "exact" means above, read the definitions that the proofs judge the code by:

| File | What it defines |
|-|-|
| src/rulebook.stet | the rules of tennis, with a file in src/rulebook/ for each subject |
| src/scoring.stet | a chance, by playing those rules out for any number of points or games |
| src/serving.stet | the serve orders, in `umpires_server` |
| src/matches.stet | a match's chance from those of its sets, in `Sets.weight_from` |

The program starts in src/main.stet, its options are in src/command_line.stet, and src/report.stet
words its answers. src/tennis.stet and src/race.stet solve games, tiebreaks and sets. On those,
src/matches.stet builds a whole match, src/live.stet one that's under way, and src/stakes.stet the
stakes. src/deadlock.stet deals with servers who always win or always lose.

A module's tests are beside it, and the longer proofs are in src/proofs/. src/samples/ has whole
reports, src/model/ has the model and the comparisons with it, and test/ has scripts that run the
built program. To check everything, run `stet prove --thorough` and `stet test --thorough --scripts`.
