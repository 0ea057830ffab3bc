--sum 50/13 --cards 1479/0358 --escapist madame --monitor madame
THE GREAT REMAINDER ESCAPE

THE MATCH: 2 near misses, 4 deadly cards dodged
Escapist      Madame Two-Moves-Ahead  1 4 7 9
Hall Monitor  Madame Two-Moves-Ahead  0 3 5 8

      387764424
   ____________
13 ) 5040937518
    -39
     --
     114
    -104
     ---
      100
      -91
      ---
        99
       -91
        --
         83
        -78
         --
          57
         -52
          --
           55
          -52
           --
            31
           -26
            --
             58
            -52
             --
              6

 1. The 7 is fatal. The Escapist holds it. The Escapist brings down the 4, and 114 = 8 × 13 + 10.
    Near miss! He'd have been caught by 1 then 8, or 7.
 2. The 4 is fatal. Nobody holds it. The Hall Monitor brings down the 0, and 100 = 7 × 13 + 9.
 3. The 1 is fatal. The Escapist holds it. The Escapist brings down the 9, and 99 = 7 × 13 + 8.
    Near miss! He'd have been caught by 1, or 7 then 5.
 4. No digit is fatal. The Hall Monitor brings down the 3, and 83 = 6 × 13 + 5.
 5. The 2 is fatal. Nobody holds it. The Escapist brings down the 7, and 57 = 4 × 13 + 5.
 6. The 2 is fatal. Nobody holds it. The Hall Monitor brings down the 5, and 55 = 4 × 13 + 3.
 7. The 9 is fatal. Nobody holds it. The Escapist brings down the 1, and 31 = 2 × 13 + 5.
 8. The 2 is fatal. Nobody holds it. The Hall Monitor brings down the 8, and 58 = 4 × 13 + 6.

Escaped! He's out of the fire door, and Madame Two-Moves-Ahead wins.
5040937518 ÷ 13 = 387764424 remainder 6

With best play, the Escapist wins this deal.
Nobody slipped.
