--seed 2 --deals 1 --hand 4 --divisor 12
THE GREAT REMAINDER ESCAPE
30 matches: every pair, both sides, 1 deal of 4 cards each, seed 2, divisor 12

   Act                     Wins  Escapes  Catches
1  Madame Two-Moves-Ahead     9        4        5  Sees your reply, and her own
2  The Hoarder                6        3        3  Will only part with a spare
2  The Daredevil              6        3        3  Likes the fatal digit close
4  The Strongman              5        0        5  Heaves the heaviest digit
5  The Coward                 2        0        2  Stays as far from even as he can
5  The Parrot                 2        0        2  Echoes the last digit, roughly

THE TIGHTEST MATCH: 3 near misses, 5 deadly cards dodged
Escapist      The Hoarder  0 2 6 8
Hall Monitor  The Coward   1 3 4 9

      625353246
   ____________
12 ) 7504238961
    -72
     --
      30
     -24
      --
       64
      -60
       --
        42
       -36
        --
         63
        -60
         --
          38
         -36
          --
           29
          -24
           --
            56
           -48
            --
             81
            -72
             --
              9

 1. The 6 is fatal. The Escapist holds it. The Escapist brings down the 0, and 30 = 2 × 12 + 6.
    Near miss! He'd have been caught by 2 then 4, or 6, or 8 then 4.
 2. The 0 is fatal. Nobody holds it. The Hall Monitor brings down the 4, and 64 = 5 × 12 + 4.
 3. The 8 is fatal. The Escapist holds it. The Escapist brings down the 2, and 42 = 3 × 12 + 6.
    Near miss! He'd have been caught by 8.
 4. The 0 is fatal. Nobody holds it. The Hall Monitor brings down the 3, and 63 = 5 × 12 + 3.
 5. The 6 is fatal. The Escapist holds it. The Escapist brings down the 8, and 38 = 3 × 12 + 2.
    Near miss! He'd have been caught by 6.
 6. The 4 is fatal. Nobody holds it. The Hall Monitor brings down the 9, and 29 = 2 × 12 + 5.
 7. No digit is fatal. The Escapist brings down the 6, and 56 = 4 × 12 + 8.
 8. The 4 is fatal. Nobody holds it. The Hall Monitor brings down the 1, and 81 = 6 × 12 + 9.

Escaped! He's out of the fire door, and The Hoarder wins.
7504238961 ÷ 12 = 625353246 remainder 9
