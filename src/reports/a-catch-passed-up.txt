--sum 50/13 --cards 147/058 --escapist Ada --monitor Ben --moves 104578
THE GREAT REMAINDER ESCAPE

THE MATCH: 0 near misses, 0 deadly cards dodged
Escapist      Ada  1 4 7
Hall Monitor  Ben  0 5 8

      3854198
   __________
13 ) 50104578
    -39
     --
     111
    -104
     ---
       70
      -65
       --
        54
       -52
        --
         25
        -13
         --
         127
        -117
         ---
          108
         -104
          ---
            4

 1. The 7 is fatal. The Escapist holds it. The Escapist brings down the 1, and 111 = 8 × 13 + 7.
 2. The 8 is fatal. The Monitor holds it. The Hall Monitor brings down the 0, and 70 = 5 × 13 + 5.
    Slip! 8 would have won.
 3. The 2 is fatal. Nobody holds it. The Escapist brings down the 4, and 54 = 4 × 13 + 2.
 4. The 6 is fatal. Nobody holds it. The Hall Monitor brings down the 5, and 25 = 1 × 13 + 12.
 5. No digit is fatal. The Escapist brings down the 7, and 127 = 9 × 13 + 10.
 6. The 4 is fatal. Nobody holds it. The Hall Monitor brings down the 8, and 108 = 8 × 13 + 4.

Escaped! He's out of the fire door, and Ada wins.
50104578 ÷ 13 = 3854198 remainder 4

With best play, the Hall Monitor wins this deal.
1 slip. The match was decided at turn 2.
