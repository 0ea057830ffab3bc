--deals 4 --hand 3 --divisor 11
THE GREAT REMAINDER ESCAPE
120 matches: every pair, both sides, 4 deals of 3 cards each, seed 1, divisor 11

   Act                     Wins  Escapes  Catches
1  Madame Two-Moves-Ahead    28       15       13  Sees your reply, and her own
2  The Daredevil             25       14       11  Likes the fatal digit close
3  The Coward                18       11        7  Stays as far from even as he can
4  The Strongman             17       10        7  Heaves the heaviest digit
5  The Hoarder               16        8        8  Will only part with a spare
5  The Parrot                16       10        6  Echoes the last digit, roughly

THE TIGHTEST MATCH: 2 near misses, 3 deadly cards dodged
Escapist      The Coward     4 7 9
Hall Monitor  The Daredevil  2 4 4

      5493588
   __________
11 ) 60429474
    -55
     --
      54
     -44
      --
      102
      -99
      ---
        39
       -33
        --
         64
        -55
         --
          97
         -88
          --
           94
          -88
           --
            6

 1. The 5 is fatal. Nobody holds it. The Escapist brings down the 4, and 54 = 4 × 11 + 10.
    Near miss! He'd have been caught by 7 then 2, or 9 then 4.
 2. No digit is fatal. The Hall Monitor brings down the 2, and 102 = 9 × 11 + 3.
 3. The 3 is fatal. Nobody holds it. The Escapist brings down the 9, and 39 = 3 × 11 + 6.
    Near miss! He'd have been caught by 7 then 4.
 4. The 6 is fatal. Nobody holds it. The Hall Monitor brings down the 4, and 64 = 5 × 11 + 9.
 5. The 9 is fatal. Nobody holds it. The Escapist brings down the 7, and 97 = 8 × 11 + 9.
 6. The 9 is fatal. Nobody holds it. The Hall Monitor brings down the 4, and 94 = 8 × 11 + 6.

Escaped! He's out of the fire door, and The Coward wins.
60429474 ÷ 11 = 5493588 remainder 6
