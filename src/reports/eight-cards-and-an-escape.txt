--seed 35 --hand 8 --deals 1
THE GREAT REMAINDER ESCAPE
30 matches: every pair, both sides, 1 deal of 8 cards each, seed 35

   Act                     Wins  Escapes  Catches
1  Madame Two-Moves-Ahead     8        3        5  Sees your reply, and her own
1  The Daredevil              8        3        5  Likes the fatal digit close
3  The Coward                 5        0        5  Stays as far from even as he can
4  The Hoarder                3        0        3  Will only part with a spare
4  The Strongman              3        0        3  Heaves the heaviest digit
4  The Parrot                 3        0        3  Echoes the last digit, roughly

THE TIGHTEST MATCH: 7 near misses, 11 deadly cards dodged
Escapist      The Daredevil  0 0 1 2 7 8 8 9
Hall Monitor  The Parrot     0 2 3 4 5 5 6 8

      49232529259758424
   ____________________
13 ) 640022880376859514
    -52
     --
     120
    -117
     ---
       30
      -26
       --
        42
       -39
        --
         32
        -26
         --
          68
         -65
          --
           38
          -26
           --
           120
          -117
           ---
             33
            -26
             --
              77
             -65
              --
              126
             -117
              ---
                98
               -91
                --
                 75
                -65
                 --
                 109
                -104
                 ---
                   55
                  -52
                   --
                    31
                   -26
                    --
                     54
                    -52
                     --
                      2

 1. No digit is fatal. The Escapist brings down the 0, and 120 = 9 × 13 + 3.
    Near miss! He'd have been caught by 2 then 2, or 7 then 4.
 2. The 9 is fatal. The Escapist holds it. The Hall Monitor brings down the 0, and 30 = 2 × 13 + 4.
 3. No digit is fatal. The Escapist brings down the 2, and 42 = 3 × 13 + 3.
    Near miss! He'd have been caught by 0 then 3, or 1 then 6, or 9 then 4.
 4. The 9 is fatal. The Escapist holds it. The Hall Monitor brings down the 2, and 32 = 2 × 13 + 6.
 5. The 5 is fatal. The Monitor holds it. The Escapist brings down the 8, and 68 = 5 × 13 + 3.
    Near miss! He'd have been caught by 7 then 6.
 6. The 9 is fatal. The Escapist holds it. The Hall Monitor brings down the 8, and 38 = 2 × 13 + 12.
 7. No digit is fatal. The Escapist brings down the 0, and 120 = 9 × 13 + 3.
    Near miss! He'd have been caught by 7 then 4.
 8. The 9 is fatal. The Escapist holds it. The Hall Monitor brings down the 3, and 33 = 2 × 13 + 7.
 9. The 8 is fatal. The Escapist holds it. The Escapist brings down the 7, and 77 = 5 × 13 + 12.
    Near miss! He'd have been caught by 1 then 5, or 8.
10. No digit is fatal. The Hall Monitor brings down the 6, and 126 = 9 × 13 + 9.
11. The 1 is fatal. The Escapist holds it. The Escapist brings down the 8, and 98 = 7 × 13 + 7.
    Near miss! He'd have been caught by 1.
12. The 8 is fatal. Nobody holds it. The Hall Monitor brings down the 5, and 75 = 5 × 13 + 10.
13. The 4 is fatal. The Monitor holds it. The Escapist brings down the 9, and 109 = 8 × 13 + 5.
    Near miss! He'd have been caught by 1 then 4.
14. The 2 is fatal. Nobody holds it. The Hall Monitor brings down the 5, and 55 = 4 × 13 + 3.
15. The 9 is fatal. Nobody holds it. The Escapist brings down the 1, and 31 = 2 × 13 + 5.
16. The 2 is fatal. Nobody holds it. The Hall Monitor brings down the 4, and 54 = 4 × 13 + 2.

Escaped! He's out of the fire door, and The Daredevil wins.
640022880376859514 ÷ 13 = 49232529259758424 remainder 2
