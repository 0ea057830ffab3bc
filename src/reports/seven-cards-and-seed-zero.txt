--seed 0 --hand 7 --deals 1
THE GREAT REMAINDER ESCAPE
30 matches: every pair, both sides, 1 deal of 7 cards each, seed 0

   Act                     Wins  Escapes  Catches
1  The Coward                 9        4        5  Stays as far from even as he can
2  Madame Two-Moves-Ahead     8        4        4  Sees your reply, and her own
3  The Strongman              4        1        3  Heaves the heaviest digit
4  The Hoarder                3        1        2  Will only part with a spare
4  The Daredevil              3        3        0  Likes the fatal digit close
4  The Parrot                 3        1        2  Echoes the last digit, roughly

THE TIGHTEST MATCH: 5 near misses, 14 deadly cards dodged
Escapist      Madame Two-Moves-Ahead  3 4 4 6 7 8 9
Hall Monitor  The Coward              0 4 5 5 6 7 9

      489868716669
   _______________
16 ) 7837899466704
    -64
     --
     143
    -128
     ---
      157
     -144
      ---
       138
      -128
       ---
        109
        -96
        ---
         139
        -128
         ---
          114
         -112
          ---
            26
           -16
            --
            106
            -96
            ---
             107
             -96
             ---
              110
              -96
              ---
               144
              -144
               ---
                 0

 1. The 4 is fatal. They both hold it. The Escapist brings down the 3, and 143 = 8 × 16 + 15.
    Near miss! He'd have been caught by 4.
 2. No digit is fatal. The Hall Monitor brings down the 7, and 157 = 9 × 16 + 13.
 3. No digit is fatal. The Escapist brings down the 8, and 138 = 8 × 16 + 10.
    Near miss! He'd have been caught by 4 then 4, or 6 then 0, or 7 then 6.
 4. No digit is fatal. The Hall Monitor brings down the 9, and 109 = 6 × 16 + 13.
 5. No digit is fatal. The Escapist brings down the 9, and 139 = 8 × 16 + 11.
    Near miss! He'd have been caught by 4 then 4, or 6 then 0, or 7 then 6.
 6. The 2 is fatal. Nobody holds it. The Hall Monitor brings down the 4, and 114 = 7 × 16 + 2.
 7. No digit is fatal. The Escapist brings down the 6, and 26 = 1 × 16 + 10.
    Near miss! He'd have been caught by 4 then 0.
 8. No digit is fatal. The Hall Monitor brings down the 6, and 106 = 6 × 16 + 10.
 9. No digit is fatal. The Escapist brings down the 7, and 107 = 6 × 16 + 11.
    Near miss! He'd have been caught by 4 then 0.
10. The 2 is fatal. Nobody holds it. The Hall Monitor brings down the 0, and 110 = 6 × 16 + 14.
11. The 4 is fatal. The Escapist holds it. The Escapist brings down the 4, and 144 = 9 × 16 + 0.

Caught! The sum comes out even, and The Coward wins.
7837899466704 ÷ 16 = 489868716669 exactly
