--sum 99/98 --cards 059/468 --escapist strongman --monitor Ben
THE GREAT REMAINDER ESCAPE

THE MATCH: 0 near misses, 0 deadly cards dodged
Escapist      The Strongman  0 5 9
Hall Monitor  Ben            4 6 8

      10
   _____
98 ) 999
    -98
     --
      19
      -0
      --
      19

 1. No digit is fatal. The Escapist brings down the 9, and 19 = 0 × 98 + 19.
    Slip! 0 or 5 would have won.

Ben to play, from 4 6 8. The 6 is fatal. The Monitor holds it.
