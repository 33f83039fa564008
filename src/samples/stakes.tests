// Reports with --stakes, written out in full.
import server/scenarios
import ../main { expect_output }

test "the stakes at a break point" with scenarios {
  expected = """
    Match:  best of 3 sets, and A serves first
    Game:   first to 4 points, by 2
    Set:    first to 6 games, by 2, with a tiebreak to 7, by 2, at 6-6
    Score:  6-4 2-3, 30-40 in points, B to serve

                                                A         B
    Wins this point                      40.0000%  60.0000%
    Wins this game                       12.3077%  87.6923%
    Wins this set                        27.0581%  72.9419%
    Wins the match                       75.4547%  24.5453%
    Wins the match if A wins this point  77.9754%  22.0246%
    Wins the match if B wins this point  73.7741%  26.2259%

    """

  expect_output("0.65 0.6 --score 6-4,2-3 --points 30-40 --stakes", expected)
}

test "--stakes by itself gives the live report at 0-0" with scenarios {
  expected = """
    Match:  best of 5 sets, and B serves first
    Game:   first to 4 points, by 2
    Set:    first to 6 games, by 2, with a tiebreak to 7, by 2, at 6-6
    Score:  0-0, 0-0 in points, B to serve

                                                A         B
    Wins this point                      36.0000%  64.0000%
    Wins this game                       18.7385%  81.2615%
    Wins this set                        62.7724%  37.2276%
    Wins the match                       72.9268%  27.0732%
    Wins the match if A wins this point  74.2596%  25.7404%
    Wins the match if B wins this point  72.1771%  27.8229%

    """

  expect_output("68% 64% --first b --best-of 5 --stakes", expected)
}

test "the stakes at a match point in a tiebreak, with fractions" with scenarios {
  expected = """
    Match:      best of 3 sets, and A serves first
    Game:       first to 4 points, by 1
    Set:        first to 6 games, by 2, with a tiebreak to 7, by 2, at 6-6
    Final set:  just a tiebreak to 10, by 2
    Score:      7-6 3-6 0-0, 9-8 in points, B to serve

                                                 A         B
    Wins this point                       40.0000%  60.0000%
    Wins this tiebreak                    74.2857%  25.7143%
    Wins this set                         74.2857%  25.7143%
    Wins the match                        74.2857%  25.7143%
    Wins the match if A wins this point  100.0000%   0.0000%
    Wins the match if B wins this point   57.1429%  42.8571%

    A's exact chances
    Wins this point: 2/5
    Wins this tiebreak: 26/35
    Wins this set: 26/35
    Wins the match: 26/35
    Wins the match if A wins this point: 1
    Wins the match if B wins this point: 4/7

    """

  arguments =
    "2/3 3/5 --game-lead 1 --final-set tb10 --score 7-6,3-6 --points 9-8 --stakes --fractions"
  expect_output(arguments, expected)
}

test "the stakes on a point that settles the set either way" with scenarios {
  expected = """
    Match:  best of 3 sets, and B serves first
    Game:   first to 4 points, by 1
    Set:    first to 4 games, by 1
    Score:  3-3, 40-40 in points, B to serve

                                                A         B
    Wins this point                      38.0000%  62.0000%
    Wins this game                       38.0000%  62.0000%
    Wins this set                        38.0000%  62.0000%
    Wins the match                       64.7221%  35.2779%
    Wins the match if A wins this point  93.9111%   6.0889%
    Wins the match if B wins this point  46.8321%  53.1679%

    """

  arguments = "0.7 0.62 --set 4/game --game-lead 1 --score 3-3 --points 40-40 --serving b --stakes"
  expect_output(arguments, expected)
}

test "the stakes on a point that can bring a tiebreak" with scenarios {
  expected = """
    Match:  best of 3 sets, and A serves first
    Game:   first to 4 points, by 2
    Set:    first to 6 games, by 2, with a tiebreak to 7, by 2, at 6-6
    Score:  4-6 6-5, 30-40 in points, B to serve

                                              A       B
    Wins this point                      40.00%  60.00%
    Wins this game                       12.31%  87.69%
    Wins this set                        63.31%  36.69%
    Wins the match                       42.01%  57.99%
    Wins the match if A wins this point  47.13%  52.87%
    Wins the match if B wins this point  38.59%  61.41%

    """

  expect_output("0.65 0.6 --score 4-6,6-5 --points 30-40 --stakes --places 2", expected)
}

test "the stakes deep in an advantage set" with scenarios {
  expected = """
    Match:      best of 5 sets, and A serves first
    Game:       first to 4 points, by 2
    Set:        first to 6 games, by 2, with a tiebreak to 7, by 2, at 6-6
    Final set:  first to 6 games, by 2, with no tiebreak
    Score:      6-4 3-6 6-7 7-6 68-69, 40-AD in points, A to serve

                                                A          B
    Wins this point                      76.0000%   24.0000%
    Wins this game                       69.1083%   30.8917%
    Wins this set                        28.7041%   71.2959%
    Wins the match                       28.7041%   71.2959%
    Wins the match if A wins this point  37.7685%   62.2315%
    Wins the match if B wins this point   0.0000%  100.0000%

    """

  arguments =
    "0.76 0.78 --best-of 5 --final-set 6/adv --score 6-4,3-6,6-7,7-6,68-69 --points 40-AD --stakes"
  expect_output(arguments, expected)
}

test "the stakes deep in a game that takes plain counts" with scenarios {
  expected = """
    Match:  best of 3 sets, and A serves first
    Game:   first to 5 points, by 2
    Set:    first to 6 games, by 2, with a tiebreak to 7, by 2, at 6-6
    Score:  7-6 0-0, 8-7 in points, B to serve

                                                A         B
    Wins this point                      45.0000%  55.0000%
    Wins this game                       67.0545%  32.9455%
    Wins this set                        75.1302%  24.8698%
    Wins the match                       92.0996%   7.9004%
    Wins the match if A wins this point  94.4676%   5.5324%
    Wins the match if B wins this point  90.1622%   9.8378%

    """

  expect_output("0.6 0.55 --game-points 5 --score 7-6 --points 8-7 --stakes", expected)
}

test "the stakes in a long match with a padded fraction and percentage" with scenarios {
  expected = """
    Match:  best of 151 sets, and A serves first
    Game:   first to 4 points, by 2
    Set:    first to 6 games, by 2, with a tiebreak to 7, by 2, at 6-6
    Score:  0-0, 30-40 in points, A to serve

                                                    A             B
    Wins this point                      65.00000000%  35.00000000%
    Wins this game                       50.38990826%  49.61009174%
    Wins this set                        56.76515235%  43.23484765%
    Wins the match                       99.99812770%   0.00187230%
    Wins the match if A wins this point  99.99823536%   0.00176464%
    Wins the match if B wins this point  99.99792777%   0.00207223%

    """

  arguments = "650000000000000/1000000000000000 60.0000000000000% --best-of 151 --points 30-40 --stakes --places 8"
  expect_output(arguments, expected)
}

test "the stakes on a point that the server can't lose" with scenarios {
  expected = """
    Match:  best of 1 set, and A serves first
    Game:   first to 4 points, by 2
    Set:    first to 6 games, by 2, with a tiebreak to 7, by 2, at 6-6
    Score:  4-4, 0-40 in points, A to serve

                                                 A         B
    Wins this point                      100.0000%   0.0000%
    Wins this game                       100.0000%   0.0000%
    Wins this set                        100.0000%   0.0000%
    Wins the match                       100.0000%   0.0000%
    Wins the match if A wins this point  100.0000%   0.0000%
    Wins the match if B wins this point   26.4271%  73.5729%

    """

  expect_output("1 0.6 --best-of 1 --score 4-4 --points 0-40 --stakes", expected)
}

test "a match that's sure to end isn't refused for a point that can't happen" with scenarios {
  expected = """
    Match:  best of 3 sets, and B serves first
    Game:   first to 4 points, by 2
    Set:    first to 6 games, by 2, with a tiebreak to 7, by 2, at 6-6
    Score:  6-4 5-4, 40-AD in points, A to serve

                                                 A        B
    Wins this point                      100.0000%  0.0000%
    Wins this game                       100.0000%  0.0000%
    Wins this set                        100.0000%  0.0000%
    Wins the match                       100.0000%  0.0000%
    Wins the match if A wins this point  100.0000%  0.0000%
    Wins the match if B wins this point    endless  endless

    If B wins this point, the match never ends. Play gets stuck in set 2, at 6-6 in games, in the tiebreak, from 6-6 in points. Both players win every point that they serve, so neither can ever lead by two.

    A's exact chances
    Wins this point: 1
    Wins this game: 1
    Wins this set: 1
    Wins the match: 1
    Wins the match if A wins this point: 1
    Wins the match if B wins this point: endless

    """

  expect_output("1 1 --score 6-4,5-4 --points 40-AD --serving a --stakes --fractions", expected)
}

test "sure servers whose chances are padded can have an endless line in the stakes" with scenarios {
  expected = """
    Match:  best of 3 sets, and A serves first
    Game:   first to 4 points, by 2
    Set:    first to 6 games, by 2, with a tiebreak to 7, by 2, at 6-6
    Score:  6-3 5-4, 40-AD in points, A to serve

                                                 A        B
    Wins this point                      100.0000%  0.0000%
    Wins this game                       100.0000%  0.0000%
    Wins this set                        100.0000%  0.0000%
    Wins the match                       100.0000%  0.0000%
    Wins the match if A wins this point  100.0000%  0.0000%
    Wins the match if B wins this point    endless  endless

    If B wins this point, the match never ends. Play gets stuck in set 2, at 6-6 in games, in the tiebreak, from 6-6 in points. Both players win every point that they serve, so neither can ever lead by two.

    """

  expect_output("1.000 100.00% --score 6-3,5-4 --points 40-AD --stakes", expected)
}
