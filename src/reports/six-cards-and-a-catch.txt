--seed 18 --hand 6 --deals 1
THE GREAT REMAINDER ESCAPE
30 matches: every pair, both sides, 1 deal of 6 cards each, seed 18

   Act                     Wins  Escapes  Catches
1  Madame Two-Moves-Ahead     9        4        5  Sees your reply, and her own
2  The Daredevil              7        4        3  Likes the fatal digit close
3  The Strongman              5        3        2  Heaves the heaviest digit
4  The Coward                 4        2        2  Stays as far from even as he can
5  The Parrot                 3        1        2  Echoes the last digit, roughly
6  The Hoarder                2        0        2  Will only part with a spare

THE TIGHTEST MATCH: 5 near misses, 8 deadly cards dodged
Escapist      Madame Two-Moves-Ahead  0 5 6 6 7 9
Hall Monitor  The Hoarder             1 4 4 5 9 9

      4561582455857
   ________________
17 ) 77546901749569
    -68
     --
      95
     -85
      --
      104
     -102
      ---
        26
       -17
        --
         99
        -85
         --
         140
        -136
         ---
           41
          -34
           --
            77
           -68
            --
             94
            -85
             --
              99
             -85
              --
              145
             -136
              ---
                96
               -85
                --
                119
               -119
                ---
                  0

 1. No digit is fatal. The Escapist brings down the 5, and 95 = 5 × 17 + 10.
    Near miss! He'd have been caught by 0 then 1, or 6 then 9.
 2. The 2 is fatal. Nobody holds it. The Hall Monitor brings down the 4, and 104 = 6 × 17 + 2.
 3. No digit is fatal. The Escapist brings down the 6, and 26 = 1 × 17 + 9.
    Near miss! He'd have been caught by 0 then 4.
 4. No digit is fatal. The Hall Monitor brings down the 9, and 99 = 5 × 17 + 14.
 5. No digit is fatal. The Escapist brings down the 0, and 140 = 8 × 17 + 4.
    Near miss! He'd have been caught by 7 then 9.
 6. No digit is fatal. The Hall Monitor brings down the 1, and 41 = 2 × 17 + 7.
 7. No digit is fatal. The Escapist brings down the 7, and 77 = 4 × 17 + 9.
    Near miss! He'd have been caught by 6 then 5, or 9 then 9.
 8. No digit is fatal. The Hall Monitor brings down the 4, and 94 = 5 × 17 + 9.
 9. No digit is fatal. The Escapist brings down the 9, and 99 = 5 × 17 + 14.
    Near miss! He'd have been caught by 6 then 9.
10. No digit is fatal. The Hall Monitor brings down the 5, and 145 = 8 × 17 + 9.
11. No digit is fatal. The Escapist brings down the 6, and 96 = 5 × 17 + 11.
12. The 9 is fatal. The Monitor holds it. The Hall Monitor brings down the 9, and 119 = 7 × 17 + 0.

Caught! The sum comes out even, and The Hoarder wins.
77546901749569 ÷ 17 = 4561582455857 exactly
