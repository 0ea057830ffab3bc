--sum 50/13 --cards 1479/0358 --escapist 'The Class' --monitor madame --moves 7
THE GREAT REMAINDER ESCAPE

THE MATCH: 0 near misses, 0 deadly cards dodged
Escapist      The Class               1 4 7 9
Hall Monitor  Madame Two-Moves-Ahead  0 3 5 8

      39
   _____
13 ) 507
    -39
     --
     117
    -117
     ---
       0

 1. The 7 is fatal. The Escapist holds it. The Escapist brings down the 7, and 117 = 9 × 13 + 0.
    Slip! 4 would have won.

Caught! The sum comes out even, and Madame Two-Moves-Ahead wins.
507 ÷ 13 = 39 exactly

With best play, the Escapist wins this deal.
1 slip. The match was decided at turn 1.
