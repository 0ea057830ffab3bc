--seed 113 --hand 4 --deals 1 --divisor 11
THE GREAT REMAINDER ESCAPE
30 matches: every pair, both sides, 1 deal of 4 cards each, seed 113, divisor 11 (1 opening moved to suit it)

   Act                     Wins  Escapes  Catches
1  The Daredevil             10        5        5  Likes the fatal digit close
2  Madame Two-Moves-Ahead     7        4        3  Sees your reply, and her own
3  The Hoarder                6        3        3  Will only part with a spare
4  The Strongman              3        0        3  Heaves the heaviest digit
5  The Coward                 2        0        2  Stays as far from even as he can
5  The Parrot                 2        0        2  Echoes the last digit, roughly

THE TIGHTEST MATCH: 2 near misses, 4 deadly cards dodged
Escapist      The Hoarder  1 4 6 7
Hall Monitor  The Coward   0 7 8 9

      891863352
   ____________
11 ) 9810496877
    -88
     --
     101
     -99
     ---
       20
      -11
       --
        94
       -88
        --
         69
        -66
         --
          36
         -33
          --
           38
          -33
           --
            57
           -55
            --
             27
            -22
             --
              5

 1. No digit is fatal. The Escapist brings down the 1, and 101 = 9 × 11 + 2.
    Near miss! He'd have been caught by 6 then 7, or 7 then 8.
 2. The 2 is fatal. Nobody holds it. The Hall Monitor brings down the 0, and 20 = 1 × 11 + 9.
 3. The 9 is fatal. The Monitor holds it. The Escapist brings down the 4, and 94 = 8 × 11 + 6.
    Near miss! He'd have been caught by 6 then 8, or 7 then 9.
 4. The 6 is fatal. The Escapist holds it. The Hall Monitor brings down the 9, and 69 = 6 × 11 + 3.
 5. The 3 is fatal. Nobody holds it. The Escapist brings down the 6, and 36 = 3 × 11 + 3.
 6. The 3 is fatal. Nobody holds it. The Hall Monitor brings down the 8, and 38 = 3 × 11 + 5.
 7. The 5 is fatal. Nobody holds it. The Escapist brings down the 7, and 57 = 5 × 11 + 2.
 8. The 2 is fatal. Nobody holds it. The Hall Monitor brings down the 7, and 27 = 2 × 11 + 5.

Escaped! He's out of the fire door, and The Hoarder wins.
9810496877 ÷ 11 = 891863352 remainder 5
