// Reports for a match that hasn't begun, written out in full.
import server/scenarios { CommandResult, run_command }
import ../main { expect_output, with_tool }

test "the usual rules" with scenarios {
  expected = """
    Match:  best of 3 sets, and A serves first
    Game:   first to 4 points, by 2
    Set:    first to 6 games, by 2, with a tiebreak to 7, by 2, at 6-6

                                                 A         B
    Wins a point that A serves            65.0000%  35.0000%
    Wins a point that B serves            40.0000%  60.0000%
    Wins a game that A serves             82.9645%  17.0355%
    Wins a game that B serves             26.4271%  73.5729%
    Wins a set that A opens               66.3495%  33.6505%
    Wins a set that B opens               66.3495%  33.6505%
    Opens the set after one that A opens  45.3080%  54.6920%
    Opens the set after one that B opens  43.9672%  56.0328%
    Wins the match                        73.6502%  26.3498%

    """

  expect_output("0.65 60%", expected)
}

// Every game is one point, and every set one game, so this can be checked by hand. B serves the
// first set and A the second. The final set is won by two games, at odds of 9 * 2 to 1 * 8 for A.
// So A's chance is 0.2 * 0.9 + (0.2 * 0.1 + 0.8 * 0.9) * 18/26.
test "every rule can be changed" with scenarios {
  expected = """
    Match:      best of 3 sets, and B serves first
    Game:       first to 1 point, by 1
    Set:        first to 1 game, by 1
    Final set:  first to 1 game, by 2, with no tiebreak

                                               A       B
    Wins a point that A serves             90.0%   10.0%
    Wins a point that B serves             20.0%   80.0%
    Wins a game that A serves              90.0%   10.0%
    Wins a game that B serves              20.0%   80.0%
    Wins a set that A opens                90.0%   10.0%
    Wins a set that B opens                20.0%   80.0%
    Opens the set after one that A opens    0.0%  100.0%
    Opens the set after one that B opens  100.0%    0.0%
    Wins a final set that A opens          69.2%   30.8%
    Wins a final set that B opens          69.2%   30.8%
    Wins the match                         69.2%   30.8%

    """

  options = "--first b --game-points 1 --game-lead 1 --set 1/game --final-set 1/adv --places 1"
  expect_output("0.9 4/5 {options}", expected)
}

test "a one-set match is its own final set" with scenarios {
  expected = """
    Match:  best of 1 set, and A serves first
    Game:   first to 4 points, by 2
    Set:    just a tiebreak to 10, by 2

                                  A    B
    Wins a point that A serves  65%  35%
    Wins a point that B serves  40%  60%
    Wins a game that A serves   83%  17%
    Wins a game that B serves   26%  74%
    Wins a set that A opens     60%  40%
    Wins a set that B opens     60%  40%
    Wins the match              60%  40%

    """

  expect_output("0.65 0.6 --best-of 1 --final-set tb10 --places 0", expected)
}

test "--set has no effect on a one-set match that has --final-set" with scenarios {
  expected = """
    Match:  best of 1 set, and A serves first
    Game:   first to 4 points, by 2
    Set:    just a tiebreak to 10, by 2

                                       A         B
    Wins a point that A serves  65.0000%  35.0000%
    Wins a point that B serves  40.0000%  60.0000%
    Wins a game that A serves   82.9645%  17.0355%
    Wins a game that B serves   26.4271%  73.5729%
    Wins a set that A opens     59.5399%  40.4601%
    Wins a set that B opens     59.5399%  40.4601%
    Wins the match              59.5399%  40.4601%

    """

  expect_output("0.65 0.6 --best-of 1 --set 4/game --final-set tb10", expected)
}

test "a final set that's only spelled differently gets no lines of its own" with scenarios {
  expected = """
    Match:  best of 3 sets, and A serves first
    Game:   first to 4 points, by 2
    Set:    just a tiebreak to 10, by 2

                                                  A          B
    Wins a point that A serves             65.0000%   35.0000%
    Wins a point that B serves             40.0000%   60.0000%
    Wins a game that A serves              82.9645%   17.0355%
    Wins a game that B serves              26.4271%   73.5729%
    Wins a set that A opens                59.5399%   40.4601%
    Wins a set that B opens                59.5399%   40.4601%
    Opens the set after one that A opens    0.0000%  100.0000%
    Opens the set after one that B opens  100.0000%    0.0000%
    Wins the match                         64.1362%   35.8638%

    """

  expect_output("0.65 0.6 --set tb10 --final-set 1/tb10@0", expected)
}

test "the report opens with the rules that were used" with scenarios {
  expected = """
    Match:      best of 5 sets, and B serves first
    Game:       first to 3 points, by 1
    Set:        first to 4 games, by 2, with a tiebreak to 5, by 2, at 3-3
    Final set:  first to 6 games, by 2, with a tiebreak to 10, by 2, at 12-12
    """

  options = "--best-of 5 --game-points 3 --game-lead 1 --set 4/tb5@3 --final-set 6/tb10@12"
  with_tool(() => {
    expect run_command("0.6 0.6 --first b {options}").stdout.cut_text("\n\n").0 == expected
  })
}

test "a tiebreak is said to take a lead of two, even if a game takes one" with scenarios {
  expected = """
    Match:  best of 3 sets, and A serves first
    Game:   first to 4 points, by 1
    Set:    first to 4 games, by 2, with a tiebreak to 5, by 2, at 3-3
    Score:  3-3, 4-4 in points, A to serve

                               A         B
    Wins this point     65.0000%  35.0000%
    Wins this tiebreak  55.3191%  44.6809%
    Wins this set       55.3191%  44.6809%
    Wins the match      64.5009%  35.4991%

    """

  expect_output("0.65 0.6 --set 4/tb5@3 --game-lead 1 --score 3-3 --points 4-4", expected)
}

test "a late tiebreak and a set that's just a tiebreak are each given their lead" with scenarios {
  expected = """
    Match:      best of 3 sets, and A serves first
    Game:       first to 4 points, by 1
    Set:        first to 6 games, by 2, with a tiebreak to 7, by 2, at 12-12
    Final set:  just a tiebreak to 10, by 2

                                                 A         B
    Wins a point that A serves            62.0000%  38.0000%
    Wins a point that B serves            42.0000%  58.0000%
    Wins a game that A serves             74.7895%  25.2105%
    Wins a game that B serves             32.9412%  67.0588%
    Wins a set that A opens               62.7054%  37.2946%
    Wins a set that B opens               62.7054%  37.2946%
    Opens the set after one that A opens  65.3994%  34.6006%
    Opens the set after one that B opens  28.7133%  71.2867%
    Wins a final set that A opens         57.5531%  42.4469%
    Wins a final set that B opens         57.5531%  42.4469%
    Wins the match                        66.2381%  33.7619%

    """

  expect_output("0.62 0.58 --game-lead 1 --set 6/tb7@12 --final-set tb10", expected)
}

test "a set with no tiebreak is given only its own lead" with scenarios {
  expected = """
    Match:      best of 5 sets, and A serves first
    Game:       first to 4 points, by 2
    Set:        first to 4 games, by 1
    Final set:  first to 6 games, by 2, with no tiebreak

                                               A       B
    Wins a point that A serves            70.00%  30.00%
    Wins a point that B serves            34.00%  66.00%
    Wins a game that A serves             90.08%   9.92%
    Wins a game that B serves             15.43%  84.57%
    Wins a set that A opens               77.61%  22.39%
    Wins a set that B opens               38.51%  61.49%
    Opens the set after one that A opens  26.88%  73.12%
    Opens the set after one that B opens  66.73%  33.27%
    Wins a final set that A opens         64.19%  35.81%
    Wins a final set that B opens         64.19%  35.81%
    Wins the match                        73.83%  26.17%

    """

  expect_output("0.7 0.66 --best-of 5 --set 4/game --final-set 6/adv --places 2", expected)
}

test "players who lose every point on serve get figures if one game decides each set"
    with scenarios {
  expected = """
    Match:  best of 3 sets, and B serves first
    Game:   first to 4 points, by 2
    Set:    first to 6 games, by 1

                                                  A          B
    Wins a point that A serves              0.0000%  100.0000%
    Wins a point that B serves            100.0000%    0.0000%
    Wins a game that A serves               0.0000%  100.0000%
    Wins a game that B serves             100.0000%    0.0000%
    Wins a set that A opens                 0.0000%  100.0000%
    Wins a set that B opens               100.0000%    0.0000%
    Opens the set after one that A opens    0.0000%  100.0000%
    Opens the set after one that B opens  100.0000%    0.0000%
    Wins the match                        100.0000%    0.0000%

    """

  expect_output("0 0 --set 6/game --first b", expected)
}

test "with no decimal places, a half goes to the even digit and nothing is rounded to 100%"
    with scenarios {
  expected = """
    Match:  best of 3 sets, and A serves first
    Game:   first to 4 points, by 2
    Set:    first to 6 games, by 2, with a tiebreak to 7, by 2, at 6-6

                                            A     B
    Wins a point that A serves            12%   88%
    Wins a point that B serves            <1%  >99%
    Wins a game that A serves             <1%  >99%
    Wins a game that B serves             <1%  >99%
    Wins a set that A opens               <1%  >99%
    Wins a set that B opens               <1%  >99%
    Opens the set after one that A opens  99%    1%
    Opens the set after one that B opens   1%   99%
    Wins the match                        <1%  >99%

    """

  expect_output("0.125 0.995 --places 0", expected)
}

// A tiebreak to 1 goes to A at odds of 2 * 1 to 1 * 1, so the match is (2/3)^2 * (1 + 2 * 1/3).
test "the chances can be printed as exact fractions too" with scenarios {
  expected = """

    A's exact chances
    Wins a point that A serves: 2/3
    Wins a point that B serves: 1/2
    Wins a game that A serves: 208/243
    Wins a game that B serves: 1/2
    Wins a set that A opens: 2/3
    Wins a set that B opens: 2/3
    Opens the set after one that A opens: 0
    Opens the set after one that B opens: 1
    Wins the match: 20/27

    """

  with_tool(() => {
    percentages = run_command("2/3 1/2 --set tb1").stdout
    expect run_command("2/3 1/2 --set tb1 --fractions")
      == CommandResult { stdout: percentages + expected }
  })
}

test "a long match with padded decimals" with scenarios {
  expected = """
    Match:  best of 151 sets, and A serves first
    Game:   first to 4 points, by 2
    Set:    first to 6 games, by 2, with a tiebreak to 7, by 2, at 6-6

                                                     A             B
    Wins a point that A serves            65.00000000%  35.00000000%
    Wins a point that B serves            40.00000000%  60.00000000%
    Wins a game that A serves             82.96446445%  17.03553555%
    Wins a game that B serves             26.42707692%  73.57292308%
    Wins a set that A opens               66.34948023%  33.65051977%
    Wins a set that B opens               66.34948023%  33.65051977%
    Opens the set after one that A opens  45.30799771%  54.69200229%
    Opens the set after one that B opens  43.96716592%  56.03283408%
    Wins the match                        99.99825695%   0.00174305%

    """

  expect_output("0.650000000000000 0.600000000000000 --best-of 151 --places 8", expected)
}

test "a chance that only comes close to 0.65 isn't taken for it" with scenarios {
  expected = """
    Match:  best of 1 set, and A serves first
    Game:   first to 4 points, by 2
    Set:    just a tiebreak to 1, by 2

                                                         A                           B
    Wins a point that A serves  65.0000000000000000001000%  34.9999999999999999999000%
    Wins a point that B serves  40.0000000000000000000000%  60.0000000000000000000000%
    Wins a game that A serves   82.9644644495412844038354%  17.0355355504587155961646%
    Wins a game that B serves   26.4270769230769230769231%  73.5729230769230769230769%
    Wins a set that A opens     55.3191489361702127660661%  44.6808510638297872339339%
    Wins a set that B opens     55.3191489361702127660661%  44.6808510638297872339339%
    Wins the match              55.3191489361702127660661%  44.6808510638297872339339%

    A's exact chances
    Wins a point that A serves: 650000000000000000001/1000000000000000000000
    Wins a point that B serves: 2/5
    Wins a game that A serves: 56519541406250000000175107765625000000000016530312499999999999894781250000000000000631875000000000000000527499999999999999998949999999999999999999/68125000000000000000075000000000000000000250000000000000000000000000000000000000000000000000000000000000000000000000000000000000000000000000000000
    Wins a game that B serves: 10736/40625
    Wins a set that A opens: 433333333333333333334/783333333333333333333
    Wins a set that B opens: 433333333333333333334/783333333333333333333
    Wins the match: 433333333333333333334/783333333333333333333

    """

  arguments = "0.650000000000000000001000 0.600 --best-of 1 --set tb1 --places 22 --fractions"
  expect_output(arguments, expected)
}
