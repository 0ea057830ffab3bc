--sum 50/13 --cards 349/234 --escapist Al --monitor 'The Cowards' --moves 934
THE GREAT REMAINDER ESCAPE

THE MATCH: 1 near miss, 1 deadly card dodged
Escapist      Al           3 4 9
Hall Monitor  The Cowards  2 3 4

      3918
   _______
13 ) 50934
    -39
     --
     119
    -117
     ---
       23
      -13
       --
       104
      -104
       ---
         0

 1. The 7 is fatal. Nobody holds it. The Escapist brings down the 9, and 119 = 9 × 13 + 2.
    Near miss! He'd have been caught by 4 then 4.
 2. The 6 is fatal. Nobody holds it. The Hall Monitor brings down the 3, and 23 = 1 × 13 + 10.
 3. The 4 is fatal. They both hold it. The Escapist brings down the 4, and 104 = 8 × 13 + 0.
    Slip! 3 would have won.

Caught! The sum comes out even, and The Cowards wins.
50934 ÷ 13 = 3918 exactly

With best play, the Escapist wins this deal.
1 slip. The match was decided at turn 3.
