# Reviews

## 2027-01-06, at e404999
**No bug found.**

### What I tried
- A separate model of README.md's rules agreed with the program on 2,700 one-deal tournaments, at every `--divisor` and hand size: the hands, opening, scores and featured match. It also agreed on the play, slips and best-play winner of 2,000 single matches, with acts, pupils, repeated cards and divisors up to 98.
- Without `--divisor`, 60 reports and posters are byte for byte those of 0b2cc75, from before the option.
- The edges of the options, malformed and mixed options, the extreme seeds, and names with markup, other scripts, emoji or bytes that aren't UTF-8.
- Saving through a link, down a pipe, to a folder and to a missing folder, with standard output full or closed, and 16 runs saving to one file at once.
- 20,000 eight-card deals took 21 s. The slowest of 704 eight-card single matches, over every divisor, took 0.2 s.
- In Chromium, I measured the billing, captions, names and foot line of over 100 posters, and looked at six, stopped at different moments. With no Chinese or Tamil font to hand, I couldn't tell whether such names fit.

### For the owner to decide
1. **`--divisor` can change an opening without saying so.** `--seed 1 --deals 1 --hand 4` plays 60 ÷ 17, and with `--divisor 12` it plays 61 ÷ 12. With `--seed 97` and `--divisor 19`, 15 ÷ 14 becomes 20 ÷ 19. The opening moved in 202 of the 2,700 tournaments. The ticket asks for the same opening, though 60 ÷ 12 would be over before anyone played. README.md describes this, and it's the open question in NOTES.md. But neither the report nor the poster mentions it, so a class comparing two shows may put the whole difference down to the divisor.
2. **A second `--moves` silently replaces the first.** After `--sum 50/13 --cards 147/035 --escapist Al --monitor madame --moves 4`, a teacher might add `--moves 7` where she should write `--moves 47`. The program drops the 4, has Al catch himself with 507 ÷ 13, and saves that over any poster. Her match was 504075 ÷ 13. It's usual for the last of a repeated option to win, but a refusal would better suit "replayed exactly as it was given, or refused".
3. **Some freak names are accepted but can't be read on the poster.** As README.md warns, 24 of ‱ overrun: on both sides, they make a billing 1,277 wide on a poster of 1,200. Eight family emoji shrink a name from size 21 to 5, and 24 of them to 1. A name that's just a zero-width space (U+200B) shows as a blank.

### What's called proved
One sentence said more than its claims: that "the wins add up to the number of matches". That's proved of escapes and catches, but the Wins column has no claim of its own. In a scratch copy where `Score.wins` gave one too many, src/tournament.stet still proved. The column is right today, and is tested.
