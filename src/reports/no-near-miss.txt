--seed 17 --hand 3 --deals 1
THE GREAT REMAINDER ESCAPE
30 matches: every pair, both sides, 1 deal of 3 cards each, seed 17

   Act                     Wins  Escapes  Catches
1  The Hoarder                5        5        0  Will only part with a spare
1  The Coward                 5        5        0  Stays as far from even as he can
1  Madame Two-Moves-Ahead     5        5        0  Sees your reply, and her own
1  The Daredevil              5        5        0  Likes the fatal digit close
1  The Strongman              5        5        0  Heaves the heaviest digit
1  The Parrot                 5        5        0  Echoes the last digit, roughly

THE TIGHTEST MATCH: 0 near misses, 0 deadly cards dodged
Escapist      The Hoarder  0 3 4
Hall Monitor  The Coward   3 7 9

      4629584
   __________
16 ) 74073349
    -64
     --
     100
     -96
     ---
       47
      -32
       --
       153
      -144
       ---
         93
        -80
         --
         134
        -128
         ---
           69
          -64
           --
            5

 1. No digit is fatal. The Escapist brings down the 0, and 100 = 6 × 16 + 4.
 2. The 8 is fatal. Nobody holds it. The Hall Monitor brings down the 7, and 47 = 2 × 16 + 15.
 3. No digit is fatal. The Escapist brings down the 3, and 153 = 9 × 16 + 9.
 4. The 6 is fatal. Nobody holds it. The Hall Monitor brings down the 3, and 93 = 5 × 16 + 13.
 5. No digit is fatal. The Escapist brings down the 4, and 134 = 8 × 16 + 6.
 6. The 4 is fatal. Nobody holds it. The Hall Monitor brings down the 9, and 69 = 4 × 16 + 5.

Escaped! He's out of the fire door, and The Hoarder wins.
74073349 ÷ 16 = 4629584 remainder 5
