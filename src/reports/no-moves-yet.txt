--sum 50/13 --cards 1479/0358 --escapist 'The Class' --monitor Madame
THE GREAT REMAINDER ESCAPE

THE MATCH: 0 near misses, 0 deadly cards dodged
Escapist      The Class               1 4 7 9
Hall Monitor  Madame Two-Moves-Ahead  0 3 5 8

      3
   ____
13 ) 50
    -39
     --
     11

The Class to play, from 1 4 7 9. The 7 is fatal. The Escapist holds it.
