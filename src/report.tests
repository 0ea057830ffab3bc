import ./deals { Deal }
import ./tournament { Program, Score }

test "the standings put each figure under its heading" {
  results = Results {
    ..tournament.run(Program { seed: 1, deal_count: 1, hand_size: 3 }),
    scores: [
      Score { act: :parrot, escapes: 1, catches: 2 },
      Score { act: :hoarder, escapes: 7, catches: 5 },
    ],
  }

  expect standings(results) == """
       Act          Wins  Escapes  Catches
    1  The Hoarder    12        7        5  Will only part with a spare
    2  The Parrot      3        1        2  Echoes the last digit, roughly

    """
}

test "a replay, checked by hand" {
  deal = Deal { divisor: 13, opening: 98, escapist: [1, 7, 8], monitor: [2, 5, 5] }
  expect replay(matches.play(deal, :strongman, :hoarder)) == """
    THE TIGHTEST MATCH: 1 near miss, 2 deadly cards dodged
    Escapist      The Strongman  1 7 8
    Hall Monitor  The Hoarder    2 5 5

          7596785
       __________
    13 ) 98758215
        -91
         --
          77
         -65
          --
          125
         -117
          ---
            88
           -78
            --
            102
            -91
            ---
             111
            -104
             ---
               75
              -65
               --
               10

     1. The 8 is fatal. The Escapist holds it. The Escapist brings down the 7, and 77 = 5 × 13 + 12.
        Near miss! He'd have been caught by 1 then 5, or 8.
     2. No digit is fatal. The Hall Monitor brings down the 5, and 125 = 9 × 13 + 8.
     3. No digit is fatal. The Escapist brings down the 8, and 88 = 6 × 13 + 10.
     4. The 4 is fatal. Nobody holds it. The Hall Monitor brings down the 2, and 102 = 7 × 13 + 11.
     5. The 7 is fatal. Nobody holds it. The Escapist brings down the 1, and 111 = 8 × 13 + 7.
     6. The 8 is fatal. Nobody holds it. The Hall Monitor brings down the 5, and 75 = 5 × 13 + 10.

    Escaped! He's out of the fire door, and The Strongman wins.
    98758215 ÷ 13 = 7596785 remainder 10

    """
}
