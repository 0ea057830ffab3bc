--divisor 12
THE GREAT REMAINDER ESCAPE
1,200 matches: every pair, both sides, 40 deals of 6 cards each, seed 1, divisor 12 (9 openings moved to suit it)

   Act                     Wins  Escapes  Catches
1  Madame Two-Moves-Ahead   290      123      167  Sees your reply, and her own
2  The Daredevil            239      109      130  Likes the fatal digit close
3  The Coward               192       63      129  Stays as far from even as he can
4  The Hoarder              169       45      124  Will only part with a spare
5  The Strongman            162       49      113  Heaves the heaviest digit
6  The Parrot               148       41      107  Echoes the last digit, roughly

THE TIGHTEST MATCH: 5 near misses, 14 deadly cards dodged
Escapist      Madame Two-Moves-Ahead  2 3 4 6 8 9
Hall Monitor  The Hoarder             2 4 6 6 8 9

      6355519572487
   ________________
12 ) 76266234869849
    -72
     --
      42
     -36
      --
       66
      -60
       --
        66
       -60
        --
         62
        -60
         --
          23
         -12
          --
          114
         -108
          ---
            68
           -60
            --
             86
            -84
             --
              29
             -24
              --
               58
              -48
               --
               104
               -96
               ---
                 89
                -84
                 --
                  5

 1. The 8 is fatal. They both hold it. The Escapist brings down the 2, and 42 = 3 × 12 + 6.
    Near miss! He'd have been caught by 3 then 2, or 4 then 4, or 6 then 8, or 8, or 9 then 2.
 2. The 0 is fatal. Nobody holds it. The Hall Monitor brings down the 6, and 66 = 5 × 12 + 6.
 3. The 0 is fatal. Nobody holds it. The Escapist brings down the 6, and 66 = 5 × 12 + 6.
    Near miss! He'd have been caught by 3 then 6, or 4 then 8, or 8 then 4, or 9 then 6.
 4. The 0 is fatal. Nobody holds it. The Hall Monitor brings down the 2, and 62 = 5 × 12 + 2.
 5. The 4 is fatal. They both hold it. The Escapist brings down the 3, and 23 = 1 × 12 + 11.
    Near miss! He'd have been caught by 4, or 8 then 8.
 6. No digit is fatal. The Hall Monitor brings down the 4, and 114 = 9 × 12 + 6.
 7. The 0 is fatal. Nobody holds it. The Escapist brings down the 8, and 68 = 5 × 12 + 8.
    Near miss! He'd have been caught by 4 then 8, or 9 then 6.
 8. The 4 is fatal. The Escapist holds it. The Hall Monitor brings down the 6, and 86 = 7 × 12 + 2.
 9. The 4 is fatal. The Escapist holds it. The Escapist brings down the 9, and 29 = 2 × 12 + 5.
    Near miss! He'd have been caught by 4.
10. No digit is fatal. The Hall Monitor brings down the 8, and 58 = 4 × 12 + 10.
11. The 8 is fatal. Nobody holds it. The Escapist brings down the 4, and 104 = 8 × 12 + 8.
12. The 4 is fatal. Nobody holds it. The Hall Monitor brings down the 9, and 89 = 7 × 12 + 5.

Escaped! He's out of the fire door, and Madame Two-Moves-Ahead wins.
76266234869849 ÷ 12 = 6355519572487 remainder 5
