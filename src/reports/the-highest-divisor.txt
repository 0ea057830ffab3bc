--deals 3 --hand 8 --divisor 19
THE GREAT REMAINDER ESCAPE
90 matches: every pair, both sides, 3 deals of 8 cards each, seed 1, divisor 19

   Act                     Wins  Escapes  Catches
1  Madame Two-Moves-Ahead    26       14       12  Sees your reply, and her own
2  The Daredevil             21       12        9  Likes the fatal digit close
3  The Coward                17        8        9  Stays as far from even as he can
4  The Strongman             10        4        6  Heaves the heaviest digit
5  The Parrot                 9        0        9  Echoes the last digit, roughly
6  The Hoarder                7        1        6  Will only part with a spare

THE TIGHTEST MATCH: 7 near misses, 16 deadly cards dodged
Escapist      The Daredevil           2 4 4 4 6 7 8 9
Hall Monitor  Madame Two-Moves-Ahead  0 3 5 5 6 6 7 8

      31790929336078141
   ____________________
19 ) 604027657385484696
    -57
     --
      34
     -19
      --
      150
     -133
      ---
       172
      -171
       ---
         17
         -0
         --
         176
        -171
         ---
           55
          -38
           --
           177
          -171
           ---
             63
            -57
             --
              68
             -57
              --
              115
             -114
              ---
                14
                -0
                --
                148
               -133
                ---
                 154
                -152
                 ---
                   26
                  -19
                   --
                    79
                   -76
                    --
                     36
                    -19
                     --
                     17

 1. The 8 is fatal. They both hold it. The Escapist brings down the 4, and 34 = 1 × 19 + 15.
    Near miss! He'd have been caught by 2 then 3, or 8.
 2. The 2 is fatal. The Escapist holds it. The Hall Monitor brings down the 0, and 150 = 7 × 19 + 17.
 3. The 1 is fatal. Nobody holds it. The Escapist brings down the 2, and 172 = 9 × 19 + 1.
    Near miss! He'd have been caught by 4 then 8, or 6 then 7, or 8 then 6.
 4. The 9 is fatal. The Escapist holds it. The Hall Monitor brings down the 7, and 17 = 0 × 19 + 17.
 5. The 1 is fatal. Nobody holds it. The Escapist brings down the 6, and 176 = 9 × 19 + 5.
    Near miss! He'd have been caught by 4 then 8, or 8 then 6.
 6. The 7 is fatal. The Escapist holds it. The Hall Monitor brings down the 5, and 55 = 2 × 19 + 17.
 7. The 1 is fatal. Nobody holds it. The Escapist brings down the 7, and 177 = 9 × 19 + 6.
    Near miss! He'd have been caught by 4 then 8, or 8 then 6.
 8. No digit is fatal. The Hall Monitor brings down the 3, and 63 = 3 × 19 + 6.
 9. No digit is fatal. The Escapist brings down the 8, and 68 = 3 × 19 + 11.
    Near miss! He'd have been caught by 4 then 6.
10. The 4 is fatal. The Escapist holds it. The Hall Monitor brings down the 5, and 115 = 6 × 19 + 1.
11. The 9 is fatal. The Escapist holds it. The Escapist brings down the 4, and 14 = 0 × 19 + 14.
    Near miss! He'd have been caught by 9.
12. No digit is fatal. The Hall Monitor brings down the 8, and 148 = 7 × 19 + 15.
13. The 2 is fatal. Nobody holds it. The Escapist brings down the 4, and 154 = 8 × 19 + 2.
    Near miss! He'd have been caught by 9 then 6.
14. No digit is fatal. The Hall Monitor brings down the 6, and 26 = 1 × 19 + 7.
15. The 6 is fatal. The Monitor holds it. The Escapist brings down the 9, and 79 = 4 × 19 + 3.
16. The 8 is fatal. Nobody holds it. The Hall Monitor brings down the 6, and 36 = 1 × 19 + 17.

Escaped! He's out of the fire door, and The Daredevil wins.
604027657385484696 ÷ 19 = 31790929336078141 remainder 17
