#!/bin/sh
# Runs the built program, $PROGRAM, in an empty folder.
set -e

"$PROGRAM" > first.txt
"$PROGRAM" > second.txt
cmp first.txt second.txt
grep -q '^1,200 matches' first.txt

# A poster that's piped elsewhere is just the poster.
"$PROGRAM" -o /dev/stdout | cmp - poster.svg

# A long tournament with the largest hands.
"$PROGRAM" --deals 2000 --hand 8 > long.txt
grep -q '^60,000 matches' long.txt

# So many deals include openings that don't suit the chosen divisor. src/report.tests counts them.
for pair in 11:201 12:150 13:141 14:147 15:138 16:140 17:144 18:133 19:170; do
  divisor=${pair%:*} moved=${pair#*:}
  "$PROGRAM" --deals 2000 --hand 8 --divisor $divisor > long.txt
  grep -q "^60,000 matches.*, divisor $divisor ($moved openings moved to suit it)\$" long.txt
  grep -q "^$divisor ) " long.txt
done

"$PROGRAM" --deals 12000 --hand 3 --divisor 19 > long.txt
grep -q ', divisor 19 (1,086 openings moved to suit it)$' long.txt

"$PROGRAM" --help | grep -q usage
"$PROGRAM" --help | grep -q -e '--divisor N .*11 to 19'

# Of 22,000 deals with eight different digits in each hand, this one took the most searching.
timeout 2 "$PROGRAM" --sum 35/17 --cards 12345679/12456789 --escapist parrot --monitor hoarder > single.txt
grep -q '^With best play' single.txt

# A single match's poster can be piped too, and its report then goes to standard error.
"$PROGRAM" --sum 50/13 --cards 1479/0358 --escapist 'Tom & Zoë' --monitor madame --moves 7 > lesson.txt
"$PROGRAM" --sum 50/13 --cards 1479/0358 --escapist 'Tom & Zoë' --monitor madame --moves 7 \
  -o /dev/stdout 2> piped.txt | cmp - poster.svg
cmp lesson.txt piped.txt
