--seed 6 --hand 6 --deals 40
THE GREAT REMAINDER ESCAPE
1,200 matches: every pair, both sides, 40 deals of 6 cards each, seed 6

   Act                     Wins  Escapes  Catches
1  Madame Two-Moves-Ahead   317      165      152  Sees your reply, and her own
2  The Daredevil            274      151      123  Likes the fatal digit close
3  The Coward               219      113      106  Stays as far from even as he can
4  The Hoarder              147       45      102  Will only part with a spare
5  The Strongman            140       56       84  Heaves the heaviest digit
6  The Parrot               103       25       78  Echoes the last digit, roughly

THE TIGHTEST MATCH: 5 near misses, 12 deadly cards dodged
Escapist      The Daredevil           0 2 3 6 6 9
Hall Monitor  Madame Two-Moves-Ahead  2 4 4 5 7 9

      687789233239
   _______________
14 ) 9629049265346
    -84
     --
     122
    -112
     ---
      109
      -98
      ---
       110
       -98
       ---
        124
       -112
        ---
         129
        -126
         ---
           32
          -28
           --
            46
           -42
            --
             45
            -42
             --
              33
             -28
              --
               54
              -42
               --
               126
              -126
               ---
                 0

 1. The 6 is fatal. The Escapist holds it. The Escapist brings down the 2, and 122 = 8 × 14 + 10.
    Near miss! He'd have been caught by 0 then 4, or 3 then 2, or 6.
 2. No digit is fatal. The Hall Monitor brings down the 9, and 109 = 7 × 14 + 11.
 3. The 2 is fatal. The Monitor holds it. The Escapist brings down the 0, and 110 = 7 × 14 + 12.
    Near miss! He'd have been caught by 3 then 4, or 6 then 2.
 4. The 6 is fatal. The Escapist holds it. The Hall Monitor brings down the 4, and 124 = 8 × 14 + 12.
 5. The 6 is fatal. The Escapist holds it. The Escapist brings down the 9, and 129 = 9 × 14 + 3.
    Near miss! He'd have been caught by 3 then 2, or 6.
 6. No digit is fatal. The Hall Monitor brings down the 2, and 32 = 2 × 14 + 4.
 7. The 2 is fatal. Nobody holds it. The Escapist brings down the 6, and 46 = 3 × 14 + 4.
    Near miss! He'd have been caught by 3 then 4.
 8. The 2 is fatal. Nobody holds it. The Hall Monitor brings down the 5, and 45 = 3 × 14 + 3.
 9. No digit is fatal. The Escapist brings down the 3, and 33 = 2 × 14 + 5.
    Near miss! He'd have been caught by 6 then 4.
10. The 6 is fatal. The Escapist holds it. The Hall Monitor brings down the 4, and 54 = 3 × 14 + 12.
11. The 6 is fatal. The Escapist holds it. The Escapist brings down the 6, and 126 = 9 × 14 + 0.

Caught! The sum comes out even, and Madame Two-Moves-Ahead wins.
9629049265346 ÷ 14 = 687789233239 exactly
