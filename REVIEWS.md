# Reviews

## 2027-01-06, at e404999
**No bug found.**

### What I tried
- A separate model of README.md's rules agreed with the program on 2,700 one-deal tournaments, at every `--divisor` and hand size: the hands, opening, scores and featured match. It also agreed on the play, slips and best-play winner of 2,000 single matches, with acts, pupils, repeated cards and divisors up to 98.
- Without `--divisor`, 60 reports and posters are byte for byte those of 0b2cc75, from before the option.
- The edges of the options, malformed and mixed options, the extreme seeds, and names with markup, other scripts, emoji or bytes that aren't UTF-8.
- Saving through a link, down a pipe, to a folder and to a missing folder, with standard output full or closed, and 16 runs saving to one file at once.
- 20,000 eight-card deals took 21 s. The slowest of 704 eight-card single matches, over every divisor, took 0.2 s.
- In Chromium, I measured the billing, captions, names and foot line of over 100 posters, and looked at six, stopped at different moments. With no Chinese or Tamil font to hand, I couldn't tell whether such names fit.

### For the owner to decide
1. **`--divisor` can change an opening without saying so.** `--seed 1 --deals 1 --hand 4` plays 60 ÷ 17, and with `--divisor 12` it plays 61 ÷ 12. With `--seed 97` and `--divisor 19`, 15 ÷ 14 becomes 20 ÷ 19. The opening moved in 202 of the 2,700 tournaments. The ticket asks for the same opening, though 60 ÷ 12 would be over before anyone played. README.md describes this, and it's the open question in NOTES.md. But neither the report nor the poster mentions it, so a class comparing two shows may put the whole difference down to the divisor.
2. **A second `--moves` silently replaces the first.** After `--sum 50/13 --cards 147/035 --escapist Al --monitor madame --moves 4`, a teacher might add `--moves 7` where she should write `--moves 47`. The program drops the 4, has Al catch himself with 507 ÷ 13, and saves that over any poster. Her match was 504075 ÷ 13. It's usual for the last of a repeated option to win, but a refusal would better suit "replayed exactly as it was given, or refused".
3. **Some freak names are accepted but can't be read on the poster.** As README.md warns, 24 of ‱ overrun: on both sides, they make a billing 1,277 wide on a poster of 1,200. Eight family emoji shrink a name from size 21 to 5, and 24 of them to 1. A name that's just a zero-width space (U+200B) shows as a blank.

### What's called proved
One sentence said more than its claims: that "the wins add up to the number of matches". That's proved of escapes and catches, but the Wins column has no claim of its own. In a scratch copy where `Score.wins` gave one too many, src/tournament.stet still proved. The column is right today, and is tested.

## 2027-01-06, second review, at da13164
**No bug found.** I looked where the review above didn't, and didn't go over what's called proved again.

### What I tried
- Chromium's own playing of the animation. I stopped 120 single-match posters, of every hand size and with divisors drawn from 11 to 98, before each choice and at the finale, spread over the 1st, 2nd and 101st showings. In all 1,367 frames, the visible figures made the right long division so far, no words overlapped or ran under a card, and none left the frame.
- By eye: a digit falling, a somersault with the net in mid-swing, an 18-digit sum with two hands of zeros, the poster playing inside a web page, and printing it.
- The standings at eight lengths from 40 to 13,000 deals. Madame's name comes within 4 units of her wins, but doesn't touch them.
- 300 lessons played a move at a time, some with both pupils of one name. Over those 2,020 runs, a new move never changed an earlier turn's lines. A wrong or extra card after each was refused, and the old poster was left alone until the match finished.
- Hebrew, Arabic and Persian names, and names that look like an act's title or an option.
- Saving to a named pipe, to `>(…)`, to an appended stream, through a dangling or looping link, and over a hard link. The old poster survived a write that was cut short, and Ctrl-C during a tournament.

Not tried: any browser but Chromium, or Rockwell and Roboto Slab, which are the poster's first two choices of font. None was to hand.

### For the owner to decide
1. **An act's billed name is taken for a pupil's, which can change the winner without warning.** With `--sum 50/13 --cards 349/234 --escapist Al --moves 934 --monitor coward`, Al escapes with 50943342 ÷ 13. With `--monitor "The Coward"`, as the reports and posters spell it, Al's 3 is played as the Monitor's card. The program says "Caught! The sum comes out even, and The Coward wins", and saves a poster of 50934 ÷ 13. The cast reads the same in both. The ticket does say that anything but the six short names is a pupil, but a title could be read as its act, or refused.
2. **Printing the poster gives whatever moment is on screen.** Printed from Chromium just after opening, the default poster has only 83 ÷ 12 and empty ropes. To get the finished sum on paper, a teacher has to catch the last ten seconds of the replay, or use a viewer that can't animate. The spec doesn't ask for printing, and README.md doesn't mention it.
3. **A right-to-left name turns its row of the report's cast around.** With `--sum 50/13 --cards 147/035 --escapist שרה --monitor علي --moves 40`, Chromium shows the report's first row as "Escapist", then "7 4 1", then the name. They're the right cards, and the working and the poster aren't affected.
