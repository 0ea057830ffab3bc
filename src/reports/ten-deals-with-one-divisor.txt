--seed 3 --deals 10 --divisor 13
THE GREAT REMAINDER ESCAPE
300 matches: every pair, both sides, 10 deals of 6 cards each, seed 3, divisor 13

   Act                     Wins  Escapes  Catches
1  Madame Two-Moves-Ahead    78       33       45  Sees your reply, and her own
2  The Daredevil             74       31       43  Likes the fatal digit close
3  The Coward                42       11       31  Stays as far from even as he can
4  The Hoarder               41        8       33  Will only part with a spare
5  The Parrot                37        7       30  Echoes the last digit, roughly
6  The Strongman             28        6       22  Heaves the heaviest digit

THE TIGHTEST MATCH: 5 near misses, 12 deadly cards dodged
Escapist      Madame Two-Moves-Ahead  1 2 4 5 8 8
Hall Monitor  The Strongman           1 3 4 6 7 9

      5345519757563
   ________________
13 ) 69491756848321
    -65
     --
      44
     -39
      --
       59
      -52
       --
        71
       -65
        --
         67
        -65
         --
          25
         -13
          --
          126
         -117
          ---
            98
           -91
            --
             74
            -65
             --
              98
             -91
              --
               73
              -65
               --
                82
               -78
                --
                 41
                -39
                 --
                  2

 1. No digit is fatal. The Escapist brings down the 4, and 44 = 3 × 13 + 5.
    Near miss! He'd have been caught by 1 then 6, or 2 then 9, or 8 then 1.
 2. The 2 is fatal. The Escapist holds it. The Hall Monitor brings down the 9, and 59 = 4 × 13 + 7.
 3. The 8 is fatal. The Escapist holds it. The Escapist brings down the 1, and 71 = 5 × 13 + 6.
    Near miss! He'd have been caught by 5 then 4, or 8.
 4. The 5 is fatal. The Escapist holds it. The Hall Monitor brings down the 7, and 67 = 5 × 13 + 2.
 5. The 6 is fatal. The Monitor holds it. The Escapist brings down the 5, and 25 = 1 × 13 + 12.
    Near miss! He'd have been caught by 2 then 1, or 8 then 6.
 6. No digit is fatal. The Hall Monitor brings down the 6, and 126 = 9 × 13 + 9.
 7. The 1 is fatal. The Monitor holds it. The Escapist brings down the 8, and 98 = 7 × 13 + 7.
    Near miss! He'd have been caught by 2 then 3.
 8. The 8 is fatal. The Escapist holds it. The Hall Monitor brings down the 4, and 74 = 5 × 13 + 9.
 9. The 1 is fatal. The Monitor holds it. The Escapist brings down the 8, and 98 = 7 × 13 + 7.
    Near miss! He'd have been caught by 2 then 3.
10. The 8 is fatal. Nobody holds it. The Hall Monitor brings down the 3, and 73 = 5 × 13 + 8.
11. No digit is fatal. The Escapist brings down the 2, and 82 = 6 × 13 + 4.
12. No digit is fatal. The Hall Monitor brings down the 1, and 41 = 3 × 13 + 2.

Escaped! He's out of the fire door, and Madame Two-Moves-Ahead wins.
69491756848321 ÷ 13 = 5345519757563 remainder 2
