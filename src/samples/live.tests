// Reports from a live score, written out in full.
import server/scenarios
import ../main { expect_output }

test "a live score in a game" with scenarios {
  expected = """
    Match:  best of 3 sets, and A serves first
    Game:   first to 4 points, by 2
    Set:    first to 6 games, by 2, with a tiebreak to 7, by 2, at 6-6
    Score:  6-4 2-3, 30-40 in points, B to serve

                            A         B
    Wins this point  40.0000%  60.0000%
    Wins this game   12.3077%  87.6923%
    Wins this set    27.0581%  72.9419%
    Wins the match   75.4547%  24.5453%

    """

  expect_output("0.65 0.6 --score 6-4,2-3 --points 30-40", expected)
}

test "a live score in a tiebreak, with its server given" with scenarios {
  expected = """
    Match:  best of 3 sets, and A serves first
    Game:   first to 4 points, by 2
    Set:    first to 6 games, by 2, with a tiebreak to 7, by 2, at 6-6
    Score:  6-7 6-6, 3-2 in points, A to serve

                               A         B
    Wins this point     68.0000%  32.0000%
    Wins this tiebreak  73.7104%  26.2896%
    Wins this set       73.7104%  26.2896%
    Wins the match      46.2698%  53.7302%

    """

  expect_output("68% 64% --score 6-7,6-6 --points 3-2 --serving a", expected)
}

test "a live score in a set that's just a tiebreak, with fractions" with scenarios {
  expected = """
    Match:      best of 3 sets, and A serves first
    Game:       first to 4 points, by 1
    Set:        first to 6 games, by 2, with a tiebreak to 7, by 2, at 6-6
    Final set:  just a tiebreak to 10, by 2
    Score:      7-6 3-6 0-0, 9-8 in points, B to serve

                               A         B
    Wins this point     40.0000%  60.0000%
    Wins this tiebreak  74.2857%  25.7143%
    Wins this set       74.2857%  25.7143%
    Wins the match      74.2857%  25.7143%

    A's exact chances
    Wins this point: 2/5
    Wins this tiebreak: 26/35
    Wins this set: 26/35
    Wins the match: 26/35

    """

  arguments = "2/3 3/5 --game-lead 1 --final-set tb10 --score 7-6,3-6 --points 9-8 --fractions"
  expect_output(arguments, expected)
}

test "a live score deep in an advantage set" with scenarios {
  expected = """
    Match:      best of 5 sets, and A serves first
    Game:       first to 4 points, by 2
    Set:        first to 6 games, by 2, with a tiebreak to 7, by 2, at 6-6
    Final set:  first to 6 games, by 2, with no tiebreak
    Score:      6-4 3-6 6-7 7-6 69-68, AD-40 in points, A to serve

                          A       B
    Wins this point  76.00%  24.00%
    Wins this game   97.82%   2.18%
    Wins this set    98.73%   1.27%
    Wins the match   98.73%   1.27%

    """

  arguments = "0.76 0.78 --best-of 5 --final-set 6/adv --score 6-4,3-6,6-7,7-6,69-68 --points AD-40 --places 2"
  expect_output(arguments, expected)
}

test "an unbeatable server can serve the match out" with scenarios {
  expected = """
    Match:  best of 3 sets, and A serves first
    Game:   first to 4 points, by 2
    Set:    first to 6 games, by 2, with a tiebreak to 7, by 2, at 6-6
    Score:  6-4 5-3, 0-0 in points, A to serve

                             A        B
    Wins this point  100.0000%  0.0000%
    Wins this game   100.0000%  0.0000%
    Wins this set    100.0000%  0.0000%
    Wins the match   100.0000%  0.0000%

    """

  expect_output("1 1 --score 6-4,5-3", expected)
}

test "unbeatable servers get figures if the score keeps them from an endless final set"
    with scenarios {
  expected = """
    Match:      best of 3 sets, and A serves first
    Game:       first to 4 points, by 2
    Set:        first to 6 games, by 1
    Final set:  first to 6 games, by 2, with no tiebreak
    Score:      6-4 0-0, 0-0 in points, A to serve

                             A        B
    Wins this point  100.0000%  0.0000%
    Wins this game   100.0000%  0.0000%
    Wins this set    100.0000%  0.0000%
    Wins the match   100.0000%  0.0000%

    """

  expect_output("1 1 --set 6/game --final-set 6/adv --score 6-4", expected)
}
