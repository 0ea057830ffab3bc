--seed 1 --deals 1 --hand 4 --divisor 12
THE GREAT REMAINDER ESCAPE
30 matches: every pair, both sides, 1 deal of 4 cards each, seed 1, divisor 12 (1 opening moved to suit it)

   Act                     Wins  Escapes  Catches
1  The Hoarder                5        0        5  Will only part with a spare
1  The Coward                 5        0        5  Stays as far from even as he can
1  Madame Two-Moves-Ahead     5        0        5  Sees your reply, and her own
1  The Daredevil              5        0        5  Likes the fatal digit close
1  The Strongman              5        0        5  Heaves the heaviest digit
1  The Parrot                 5        0        5  Echoes the last digit, roughly

THE TIGHTEST MATCH: 2 near misses, 5 deadly cards dodged
Escapist      The Coward     4 4 7 9
Hall Monitor  The Daredevil  2 4 6 8

      5147437
   __________
12 ) 61769244
    -60
     --
      17
     -12
      --
       56
      -48
       --
        89
       -84
        --
         52
        -48
         --
          44
         -36
          --
           84
          -84
           --
            0

 1. The 2 is fatal. The Monitor holds it. The Escapist brings down the 7, and 17 = 1 × 12 + 5.
    Near miss! He'd have been caught by 4 then 4, or 9 then 2.
 2. No digit is fatal. The Hall Monitor brings down the 6, and 56 = 4 × 12 + 8.
 3. The 4 is fatal. They both hold it. The Escapist brings down the 9, and 89 = 7 × 12 + 5.
    Near miss! He'd have been caught by 4.
 4. No digit is fatal. The Hall Monitor brings down the 2, and 52 = 4 × 12 + 4.
 5. The 8 is fatal. The Monitor holds it. The Escapist brings down the 4, and 44 = 3 × 12 + 8.
 6. The 4 is fatal. They both hold it. The Hall Monitor brings down the 4, and 84 = 7 × 12 + 0.

Caught! The sum comes out even, and The Daredevil wins.
61769244 ÷ 12 = 5147437 exactly
