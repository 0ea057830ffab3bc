--seed 36 --hand 3 --deals 2
THE GREAT REMAINDER ESCAPE
60 matches: every pair, both sides, 2 deals of 3 cards each, seed 36

   Act                     Wins  Escapes  Catches
1  Madame Two-Moves-Ahead    16        9        7  Sees your reply, and her own
2  The Coward                12        9        3  Stays as far from even as he can
3  The Daredevil             11        9        2  Likes the fatal digit close
3  The Strongman             11        9        2  Heaves the heaviest digit
5  The Parrot                 8        6        2  Echoes the last digit, roughly
6  The Hoarder                2        1        1  Will only part with a spare

THE TIGHTEST MATCH: 2 near misses, 2 deadly cards dodged
Escapist      The Coward              0 1 6
Hall Monitor  Madame Two-Moves-Ahead  1 3 8

      5772753
   __________
17 ) 98136801
    -85
     --
     131
    -119
     ---
      123
     -119
      ---
        46
       -34
        --
        128
       -119
        ---
          90
         -85
          --
           51
          -51
           --
            0

 1. The 6 is fatal. The Escapist holds it. The Escapist brings down the 1, and 131 = 7 × 17 + 12.
    Near miss! He'd have been caught by 6.
 2. No digit is fatal. The Hall Monitor brings down the 3, and 123 = 7 × 17 + 4.
 3. No digit is fatal. The Escapist brings down the 6, and 46 = 2 × 17 + 12.
    Near miss! He'd have been caught by 0 then 8.
 4. No digit is fatal. The Hall Monitor brings down the 8, and 128 = 7 × 17 + 9.
 5. No digit is fatal. The Escapist brings down the 0, and 90 = 5 × 17 + 5.
 6. The 1 is fatal. The Monitor holds it. The Hall Monitor brings down the 1, and 51 = 3 × 17 + 0.

Caught! The sum comes out even, and Madame Two-Moves-Ahead wins.
98136801 ÷ 17 = 5772753 exactly
