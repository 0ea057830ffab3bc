
THE GREAT REMAINDER ESCAPE
1,200 matches: every pair, both sides, 40 deals of 6 cards each, seed 1

   Act                     Wins  Escapes  Catches
1  Madame Two-Moves-Ahead   320      161      159  Sees your reply, and her own
2  The Daredevil            279      149      130  Likes the fatal digit close
3  The Coward               213       99      114  Stays as far from even as he can
4  The Strongman            135       40       95  Heaves the heaviest digit
5  The Parrot               131       37       94  Echoes the last digit, roughly
6  The Hoarder              122       29       93  Will only part with a spare

THE TIGHTEST MATCH: 5 near misses, 12 deadly cards dodged
Escapist      The Daredevil           3 4 7 7 8 8
Hall Monitor  Madame Two-Moves-Ahead  0 2 3 4 5 6

      6987839569439
   ________________
12 ) 83854074833276
    -72
     --
     118
    -108
     ---
      105
      -96
      ---
        94
       -84
        --
        100
        -96
        ---
          47
         -36
          --
          114
         -108
          ---
            68
           -60
            --
             83
            -72
             --
             113
            -108
             ---
               52
              -48
               --
                47
               -36
                --
                116
               -108
                ---
                  8

 1. No digit is fatal. The Escapist brings down the 8, and 118 = 9 × 12 + 10.
    Near miss! He'd have been caught by 4 then 0, or 7 then 6.
 2. The 8 is fatal. The Escapist holds it. The Hall Monitor brings down the 5, and 105 = 8 × 12 + 9.
 3. The 6 is fatal. The Monitor holds it. The Escapist brings down the 4, and 94 = 7 × 12 + 10.
    Near miss! He'd have been caught by 3 then 6, or 7 then 2, or 8 then 4.
 4. The 8 is fatal. The Escapist holds it. The Hall Monitor brings down the 0, and 100 = 8 × 12 + 4.
 5. The 8 is fatal. The Escapist holds it. The Escapist brings down the 7, and 47 = 3 × 12 + 11.
    Near miss! He'd have been caught by 3 then 2, or 8.
 6. No digit is fatal. The Hall Monitor brings down the 4, and 114 = 9 × 12 + 6.
 7. The 0 is fatal. Nobody holds it. The Escapist brings down the 8, and 68 = 5 × 12 + 8.
    Near miss! He'd have been caught by 3 then 6, or 7 then 2.
 8. The 4 is fatal. Nobody holds it. The Hall Monitor brings down the 3, and 83 = 6 × 12 + 11.
 9. No digit is fatal. The Escapist brings down the 3, and 113 = 9 × 12 + 5.
    Near miss! He'd have been caught by 7 then 6.
10. No digit is fatal. The Hall Monitor brings down the 2, and 52 = 4 × 12 + 4.
11. The 8 is fatal. Nobody holds it. The Escapist brings down the 7, and 47 = 3 × 12 + 11.
12. No digit is fatal. The Hall Monitor brings down the 6, and 116 = 9 × 12 + 8.

Escaped! He's out of the fire door, and The Daredevil wins.
83854074833276 ÷ 12 = 6987839569439 remainder 8
