--sum 50/13 --cards 1479/0358 --escapist 'THE DAREDEVIL ' --monitor ' madame two-moves-ahead'
THE GREAT REMAINDER ESCAPE

THE MATCH: 2 near misses, 4 deadly cards dodged
Escapist      The Daredevil           1 4 7 9
Hall Monitor  Madame Two-Moves-Ahead  0 3 5 8

      38776399
   ___________
13 ) 504093187
    -39
     --
     114
    -104
     ---
      100
      -91
      ---
        99
       -91
        --
         83
        -78
         --
          51
         -39
          --
          128
         -117
          ---
           117
          -117
           ---
             0

 1. The 7 is fatal. The Escapist holds it. The Escapist brings down the 4, and 114 = 8 × 13 + 10.
    Near miss! He'd have been caught by 1 then 8, or 7.
 2. The 4 is fatal. Nobody holds it. The Hall Monitor brings down the 0, and 100 = 7 × 13 + 9.
 3. The 1 is fatal. The Escapist holds it. The Escapist brings down the 9, and 99 = 7 × 13 + 8.
    Near miss! He'd have been caught by 1, or 7 then 5.
 4. No digit is fatal. The Hall Monitor brings down the 3, and 83 = 6 × 13 + 5.
 5. The 2 is fatal. Nobody holds it. The Escapist brings down the 1, and 51 = 3 × 13 + 12.
    Slip! 7 would have won.
 6. No digit is fatal. The Hall Monitor brings down the 8, and 128 = 9 × 13 + 11.
 7. The 7 is fatal. The Escapist holds it. The Escapist brings down the 7, and 117 = 9 × 13 + 0.

Caught! The sum comes out even, and Madame Two-Moves-Ahead wins.
504093187 ÷ 13 = 38776399 exactly

With best play, the Escapist wins this deal.
1 slip. The match was decided at turn 5.
