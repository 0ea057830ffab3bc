--seed 4 --hand 8 --deals 2
THE GREAT REMAINDER ESCAPE
60 matches: every pair, both sides, 2 deals of 8 cards each, seed 4

   Act                     Wins  Escapes  Catches
1  The Daredevil             16        7        9  Likes the fatal digit close
2  Madame Two-Moves-Ahead    13        6        7  Sees your reply, and her own
3  The Coward                12        4        8  Stays as far from even as he can
4  The Hoarder               11        3        8  Will only part with a spare
5  The Strongman              4        0        4  Heaves the heaviest digit
5  The Parrot                 4        0        4  Echoes the last digit, roughly

THE TIGHTEST MATCH: 7 near misses, 19 deadly cards dodged
Escapist      Madame Two-Moves-Ahead  0 0 1 2 4 4 5 7
Hall Monitor  The Daredevil           1 2 3 4 5 5 6 8

      7087887770796828
   ___________________
13 ) 92142541020358764
    -91
     --
      11
      -0
      --
      114
     -104
      ---
       102
       -91
       ---
        115
       -104
        ---
         114
        -104
         ---
          101
          -91
          ---
           100
           -91
           ---
             92
            -91
             --
              10
              -0
              --
              103
              -91
              ---
               125
              -117
               ---
                 88
                -78
                 --
                 107
                -104
                 ---
                   36
                  -26
                   --
                   104
                  -104
                   ---
                     0

 1. The 3 is fatal. The Monitor holds it. The Escapist brings down the 1, and 11 = 0 × 13 + 11.
    Near miss! He'd have been caught by 0 then 4, or 4 then 3, or 5 then 6.
 2. The 7 is fatal. The Escapist holds it. The Hall Monitor brings down the 4, and 114 = 8 × 13 + 10.
 3. The 4 is fatal. The Escapist holds it. The Escapist brings down the 2, and 102 = 7 × 13 + 11.
    Near miss! He'd have been caught by 0 then 1, or 4, or 5 then 3.
 4. The 7 is fatal. The Escapist holds it. The Hall Monitor brings down the 5, and 115 = 8 × 13 + 11.
 5. The 7 is fatal. The Escapist holds it. The Escapist brings down the 4, and 114 = 8 × 13 + 10.
    Near miss! He'd have been caught by 0 then 5, or 7.
 6. The 4 is fatal. The Escapist holds it. The Hall Monitor brings down the 1, and 101 = 7 × 13 + 10.
 7. The 4 is fatal. The Escapist holds it. The Escapist brings down the 0, and 100 = 7 × 13 + 9.
    Near miss! He'd have been caught by 4, or 5 then 3.
 8. The 1 is fatal. Nobody holds it. The Hall Monitor brings down the 2, and 92 = 7 × 13 + 1.
 9. The 3 is fatal. The Monitor holds it. The Escapist brings down the 0, and 10 = 0 × 13 + 10.
    Near miss! He'd have been caught by 4 then 3, or 5 then 6.
10. The 4 is fatal. The Escapist holds it. The Hall Monitor brings down the 3, and 103 = 7 × 13 + 12.
11. No digit is fatal. The Escapist brings down the 5, and 125 = 9 × 13 + 8.
    Near miss! He'd have been caught by 4 then 8.
12. No digit is fatal. The Hall Monitor brings down the 8, and 88 = 6 × 13 + 10.
13. The 4 is fatal. The Escapist holds it. The Escapist brings down the 7, and 107 = 8 × 13 + 3.
    Near miss! He'd have been caught by 4.
14. The 9 is fatal. Nobody holds it. The Hall Monitor brings down the 6, and 36 = 2 × 13 + 10.
15. The 4 is fatal. The Escapist holds it. The Escapist brings down the 4, and 104 = 8 × 13 + 0.

Caught! The sum comes out even, and The Daredevil wins.
92142541020358764 ÷ 13 = 7087887770796828 exactly
