--sum 58/19 --cards 8874/9124 --escapist 'Tom & Zoë' --monitor Ben --moves 89827441
THE GREAT REMAINDER ESCAPE

THE MATCH: 1 near miss, 1 deadly card dodged
Escapist      Tom & Zoë  4 7 8 8
Hall Monitor  Ben        1 2 4 9

      309990917
   ____________
19 ) 5889827441
    -57
     --
      18
      -0
      --
      189
     -171
      ---
       188
      -171
       ---
        172
       -171
        ---
          17
          -0
          --
          174
         -171
          ---
            34
           -19
            --
            151
           -133
            ---
             18

 1. The 9 is fatal. The Monitor holds it. The Escapist brings down the 8, and 18 = 0 × 19 + 18.
    Near miss! He'd have been caught by 7 then 1.
    Slip! 4 would have won.
 2. No digit is fatal. The Hall Monitor brings down the 9, and 189 = 9 × 19 + 18.
    Slip! 4 would have won.
 3. No digit is fatal. The Escapist brings down the 8, and 188 = 9 × 19 + 17.
    Slip! 4 or 7 would have won.
 4. The 1 is fatal. The Monitor holds it. The Hall Monitor brings down the 2, and 172 = 9 × 19 + 1.
 5. The 9 is fatal. Nobody holds it. The Escapist brings down the 7, and 17 = 0 × 19 + 17.
 6. The 1 is fatal. The Monitor holds it. The Hall Monitor brings down the 4, and 174 = 9 × 19 + 3.
    Slip! 1 would have won.
 7. The 8 is fatal. Nobody holds it. The Escapist brings down the 4, and 34 = 1 × 19 + 15.
 8. The 2 is fatal. Nobody holds it. The Hall Monitor brings down the 1, and 151 = 7 × 19 + 18.

Escaped! He's out of the fire door, and Tom & Zoë wins.
5889827441 ÷ 19 = 309990917 remainder 18

With best play, the Escapist wins this deal.
4 slips. The match was decided at turn 6.
