# Reviews

## 2027-01-06, at 6736bd0
No bug was found.

### What was tried
- **6,000 random matches, against a new model** that follows a whole match point by point, in exact
  fractions. They mixed every form of set, both game leads, live scores, `--first`, `--serving` and
  `--stakes`, and nearly half were between servers who always win or always lose. The match's chance,
  the stakes, the server and the rounding all agreed. So did 148 reports with an `endless` line, and
  1,943 refusals and the sets that they named.
- **The 16 given cases, and about 70 odd command lines:** malformed chances and rules, scores that
  are impossible or finished, repeated options, control characters and bytes that aren't UTF-8.
- **Large input:** the end of a set to 2^56 games, a tiebreak at 10,000-10,000, a tiebreak to 1,000,
  and 100,000 places. None took over 8 seconds.
- **Output that's full, closed or read-only.** Each exits with 3.

### For the owner to decide
README.md or NOTES.md allows each of these, but they could hurt a user.
1. **Should a one-set match refuse `--set` along with `--final-set`?**
   `0.65 0.6 --best-of 1 --set 4/game --final-set tb10` answers for just a tiebreak to 10. Only the
   heading shows that `--set` was ignored.
2. **Should a huge format get a warning or a limit?** With `0.65 0.6`, `--game-points 100000` and
   `--places 4294967296` had each printed nothing when they were stopped after a minute, and the
   second had taken over 1 GB. `0.6512345678901234 0.6012345678901237 --best-of 301` took 5 minutes
   here, where README.md says about 3.
3. **Is exit code 0 right for a report with an `endless` line?** This is NOTES.md's open question.
   `1 1 --score 6-3,5-4 --points 40-AD --stakes` is clear to a reader, but a script that trusts the
   exit code finds a word where it expects a percentage.
