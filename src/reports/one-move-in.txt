--sum 50/13 --cards 1479/0358 --escapist 'The Class' --monitor madame --moves 4
THE GREAT REMAINDER ESCAPE

THE MATCH: 1 near miss, 2 deadly cards dodged
Escapist      The Class               1 4 7 9
Hall Monitor  Madame Two-Moves-Ahead  0 3 5 8

      387
   ______
13 ) 5040
    -39
     --
     114
    -104
     ---
      100
      -91
      ---
        9

 1. The 7 is fatal. The Escapist holds it. The Escapist brings down the 4, and 114 = 8 × 13 + 10.
    Near miss! He'd have been caught by 1 then 8, or 7.
 2. The 4 is fatal. Nobody holds it. The Hall Monitor brings down the 0, and 100 = 7 × 13 + 9.

The Class to play, from 1 7 9. The 1 is fatal. The Escapist holds it.
