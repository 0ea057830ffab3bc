--seed 1 --hand 4 --deals 1
THE GREAT REMAINDER ESCAPE
30 matches: every pair, both sides, 1 deal of 4 cards each, seed 1

   Act                     Wins  Escapes  Catches
1  Madame Two-Moves-Ahead     9        5        4  Sees your reply, and her own
2  The Coward                 5        2        3  Stays as far from even as he can
2  The Daredevil              5        2        3  Likes the fatal digit close
4  The Hoarder                4        0        4  Will only part with a spare
4  The Strongman              4        2        2  Heaves the heaviest digit
6  The Parrot                 3        1        2  Echoes the last digit, roughly

THE TIGHTEST MATCH: 2 near misses, 2 deadly cards dodged
Escapist      Madame Two-Moves-Ahead  4 4 7 9
Hall Monitor  The Daredevil           2 4 6 8

      355672322
   ____________
17 ) 6046429478
    -51
     --
      94
     -85
      --
       96
      -85
       --
       114
      -102
       ---
        122
       -119
        ---
          39
         -34
          --
           54
          -51
           --
            37
           -34
            --
             38
            -34
             --
              4

 1. No digit is fatal. The Escapist brings down the 4, and 94 = 5 × 17 + 9.
 2. No digit is fatal. The Hall Monitor brings down the 6, and 96 = 5 × 17 + 11.
 3. The 9 is fatal. The Escapist holds it. The Escapist brings down the 4, and 114 = 6 × 17 + 12.
    Near miss! He'd have been caught by 9.
 4. No digit is fatal. The Hall Monitor brings down the 2, and 122 = 7 × 17 + 3.
 5. The 4 is fatal. The Monitor holds it. The Escapist brings down the 9, and 39 = 2 × 17 + 5.
    Near miss! He'd have been caught by 7 then 4.
 6. The 1 is fatal. Nobody holds it. The Hall Monitor brings down the 4, and 54 = 3 × 17 + 3.
 7. The 4 is fatal. Nobody holds it. The Escapist brings down the 7, and 37 = 2 × 17 + 3.
 8. The 4 is fatal. Nobody holds it. The Hall Monitor brings down the 8, and 38 = 2 × 17 + 4.

Escaped! He's out of the fire door, and Madame Two-Moves-Ahead wins.
6046429478 ÷ 17 = 355672322 remainder 4
