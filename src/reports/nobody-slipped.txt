--sum 98/37 --cards 01234567/23456789 --escapist MADAME --monitor Ada --moves 37428569
THE GREAT REMAINDER ESCAPE

THE MATCH: 3 near misses, 6 deadly cards dodged
Escapist      Madame Two-Moves-Ahead  0 1 2 3 4 5 6 7
Hall Monitor  Ada                     2 3 4 5 6 7 8 9

      26521817411852883
   ____________________
37 ) 981307244238556679
    -74
     --
     241
    -222
     ---
      193
     -185
      ---
        80
       -74
        --
         67
        -37
         --
         302
        -296
         ---
           64
          -37
           --
           274
          -259
           ---
            152
           -148
            ---
              43
             -37
              --
               68
              -37
               --
               315
              -296
               ---
                195
               -185
                ---
                 106
                 -74
                 ---
                  326
                 -296
                  ---
                   307
                  -296
                   ---
                    119
                   -111
                    ---
                      8

 1. No digit is fatal. The Escapist brings down the 1, and 241 = 6 × 37 + 19.
    Near miss! He'd have been caught by 0 then 5, or 4 then 2, or 7 then 9.
 2. No digit is fatal. The Hall Monitor brings down the 3, and 193 = 5 × 37 + 8.
 3. No digit is fatal. The Escapist brings down the 0, and 80 = 2 × 37 + 6.
 4. No digit is fatal. The Hall Monitor brings down the 7, and 67 = 1 × 37 + 30.
 5. No digit is fatal. The Escapist brings down the 2, and 302 = 8 × 37 + 6.
    Near miss! He'd have been caught by 3 then 4.
 6. No digit is fatal. The Hall Monitor brings down the 4, and 64 = 1 × 37 + 27.
 7. No digit is fatal. The Escapist brings down the 4, and 274 = 7 × 37 + 15.
    Near miss! He'd have been caught by 3 then 8, or 7 then 5.
 8. No digit is fatal. The Hall Monitor brings down the 2, and 152 = 4 × 37 + 4.
 9. No digit is fatal. The Escapist brings down the 3, and 43 = 1 × 37 + 6.
10. No digit is fatal. The Hall Monitor brings down the 8, and 68 = 1 × 37 + 31.
11. No digit is fatal. The Escapist brings down the 5, and 315 = 8 × 37 + 19.
12. No digit is fatal. The Hall Monitor brings down the 5, and 195 = 5 × 37 + 10.
13. No digit is fatal. The Escapist brings down the 6, and 106 = 2 × 37 + 32.
14. No digit is fatal. The Hall Monitor brings down the 6, and 326 = 8 × 37 + 30.
15. No digit is fatal. The Escapist brings down the 7, and 307 = 8 × 37 + 11.
16. The 1 is fatal. Nobody holds it. The Hall Monitor brings down the 9, and 119 = 3 × 37 + 8.

Escaped! He's out of the fire door, and Madame Two-Moves-Ahead wins.
981307244238556679 ÷ 37 = 26521817411852883 remainder 8

With best play, the Escapist wins this deal.
Nobody slipped.
