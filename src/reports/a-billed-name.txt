--sum 50/13 --cards 349/234 --escapist Al --monitor 'The Coward' --moves 934
THE GREAT REMAINDER ESCAPE

THE MATCH: 1 near miss, 1 deadly card dodged
Escapist      Al          3 4 9
Hall Monitor  The Coward  2 3 4

      3918718
   __________
13 ) 50943342
    -39
     --
     119
    -117
     ---
       24
      -13
       --
       113
      -104
       ---
         93
        -91
         --
          24
         -13
          --
          112
         -104
          ---
            8

 1. The 7 is fatal. Nobody holds it. The Escapist brings down the 9, and 119 = 9 × 13 + 2.
    Near miss! He'd have been caught by 4 then 4.
 2. The 6 is fatal. Nobody holds it. The Hall Monitor brings down the 4, and 24 = 1 × 13 + 11.
 3. The 7 is fatal. Nobody holds it. The Escapist brings down the 3, and 113 = 8 × 13 + 9.
    Slip! 4 would have won.
 4. The 1 is fatal. Nobody holds it. The Hall Monitor brings down the 3, and 93 = 7 × 13 + 2.
    Slip! 2 would have won.
 5. The 6 is fatal. Nobody holds it. The Escapist brings down the 4, and 24 = 1 × 13 + 11.
 6. The 7 is fatal. Nobody holds it. The Hall Monitor brings down the 2, and 112 = 8 × 13 + 8.

Escaped! He's out of the fire door, and Al wins.
50943342 ÷ 13 = 3918718 remainder 8

With best play, the Escapist wins this deal.
2 slips. The match was decided at turn 4.
