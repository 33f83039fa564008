# Reviews

## 2027-01-06, at 6736bd0
No bug was found.

### What was tried
- **6,000 random matches, against a new model** that follows a whole match point by point, in exact
  fractions. They mixed every form of set, both game leads, live scores, `--first`, `--serving` and
  `--stakes`, and nearly half were between servers who always win or always lose. The match's chance,
  the stakes, the server and the rounding all agreed. So did 148 reports with an `endless` line, and
  1,943 refusals and the sets that they named.
- **The 16 given cases, and about 70 odd command lines:** malformed chances and rules, scores that
  are impossible or finished, repeated options, control characters and bytes that aren't UTF-8.
- **Large input:** the end of a set to 2^56 games, a tiebreak at 10,000-10,000, a tiebreak to 1,000,
  and 100,000 places. None took over 8 seconds.
- **Output that's full, closed or read-only.** Each exits with 3.

### For the owner to decide
README.md or NOTES.md allows each of these, but they could hurt a user.
1. **Should a one-set match refuse `--set` along with `--final-set`?**
   `0.65 0.6 --best-of 1 --set 4/game --final-set tb10` answers for just a tiebreak to 10. Only the
   heading shows that `--set` was ignored.
2. **Should a huge format get a warning or a limit?** With `0.65 0.6`, `--game-points 100000` and
   `--places 4294967296` had each printed nothing when they were stopped after a minute, and the
   second had taken over 1 GB. `0.6512345678901234 0.6012345678901237 --best-of 301` took 5 minutes
   here, where README.md says about 3.
3. **Is exit code 0 right for a report with an `endless` line?** This is NOTES.md's open question.
   `1 1 --score 6-3,5-4 --points 40-AD --stakes` is clear to a reader, but a script that trusts the
   exit code finds a word where it expects a percentage.

## 2027-01-06, a second review, at bad13bc
No bug was found. This one looked at what the first didn't list.

### What was tried
- **Every line of the report, in 5,000 random runs,** against another new model in exact fractions.
  That covers the heading, each game, set, opener and final-set line, the live point, game and set,
  both columns, and `--fractions` in lowest terms. Options were shuffled around the chances, and
  some were written as `--name=value`. All agreed. 200 runs had chances of up to 40 digits or over
  wholes such as 2^64, and the longest line had over 57,000 characters.
- **About 100 more command lines:** a flag with a value, `--`, empty values, signs, exponents and
  underscores in numbers, scores as a scoreboard writes them (`7-6(5)`, or `10-8` for a `tb10` set),
  and one set's rules spelled in two ways. Each was read rightly or refused.
- **Time, with chances as other programs print them.** With 16 or 53 digits, a best of 5 with
  `--stakes` and `--fractions` took under 0.1 seconds. `--fractions` added no time to a best of 301,
  or to a game to 1,000.
- **The largest numbers:** sure servers in formats of 2^56, a tiebreak at 2^56 games all, and a score
  that crosses 2^64. Each was answered or refused at once.
- **Standard error that's full or closed,** which leaves the exit code alone, and an empty
  environment, another locale and a small `COLUMNS`, which leave the report alone.

### For the owner to decide
The three questions above are still open. SPEC.md or README.md allows these two as well.
1. **Should the heading say that a tiebreak takes a lead of two?** It says "by 2" of games and sets,
   but only "a tiebreak to 5". `--set 4/tb5@3 --game-lead 1` looks like Fast4, whose tiebreak ends
   with one point at 4-4. With `0.65 0.6` and `--score 3-3 --points 4-4`, A serves that point and
   would have 65% for the tiebreak, but the report plays on and gives 55.3191%.
2. **Should trailing zeros cost time?** `0.65 0.6 --best-of 201` took 2 seconds, and the same match
   as `0.650000000000000 0.600000000000000` took 99. No real format is slowed enough to notice.

## 2027-01-06, the owner's answers
All five questions above are settled. A one-set match still uses `--final-set`, a format's size still
has no limit or warning, and a report with an `endless` line still exits with 0. The heading now gives
a tiebreak's lead, and trailing zeros no longer cost time.
