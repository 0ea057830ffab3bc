# Notes

## Rules that must always hold
1. Every replay is a correct long division that a teacher could check by hand.
2. The Escapist starts, and the players take turns. Each, act or pupil, brings down only digits from their own hand, each card once.
3. He's caught the moment the sum comes out even, even by his own card, and never otherwise. He escapes if a remainder is left when both hands are empty.
4. The digit in the spotlight is the one that would finish him, and no other digit would.
5. Every near miss is real: the Escapist held a deadly card and brought down a safe one. A card is deadly if it's the fatal digit, or a trap, which would make one of the Monitor's digits fatal, even if a pupil would pass up the catch. Any other card is safe.
6. As the Escapist, Madame never brings down a deadly card while she holds a safe one. Any other act may walk into a trap.
7. Each pair of acts plays the same deals from both sides, and the standings count every match once. No match had more near misses than the featured one.
8. Every deal has a two-digit opening that's larger than its divisor and isn't a multiple of it. With `--divisor`, every match divides by that number, and each deal keeps its hands. Its opening moves only if it has to, to the nearest one that suits, and upward if two are as near. The report and the foot of the poster say exactly how many moved, if any did, and count each such deal once, featured or not.
9. The same options give the same show.
10. No option is silently replaced by a later one. One that's given twice is refused by name, even with the same value, and `-o` and `--out` are one option.
11. A single match is replayed exactly as it was given, or refused. A refusal prints no report and leaves any poster untouched.
12. An act's short or billed name always means that act, in capitals or not, and with any spaces at either end.
13. In a single match, every slip is real, and none is missed: each digit named wins against any defence, and no other does. A slip is a turn on which the player, pupil or act, held a winning card and brought down one that wasn't.
14. When the replay ends, each near miss has one star, and each slip one mark, in full view on the rope of its own turn. Each star is wholly clear of both performers and the net, and each mark of the figures and the stars.
15. A viewer that can't animate shows the finale, with the finished sum and all of its stars. A poster on paper shows the same on one page, whenever it was printed, from its own file or from an `<object>` in a web page. Inside an `<img>`, it can't tell that it's being printed.

## Other rules that a user would notice
- With the same seed and hand size, a longer tournament begins with the same deals.
- If a tiny tournament has no near miss, it still features a match, and says that it had none.
- A step that the divisor doesn't go into is written out in full, with 0 taken away.
- No star or performer at rest covers a figure of the working, though a digit may pass behind a star as it falls into place.
- The line about a near miss or a slip comes up with its turn's caption, and stays until the next card is down.
- The poster replaces any file of that name. If it can't be saved, nothing is printed but the error, and the exit code is 1.
- If a poster goes where standard output does, as with `-o /dev/stdout` in a pipe or `> poster.svg`, the report is printed to standard error.
- `--sum`, `--cards` and `--moves` take only the digits 0 to 9 and the one slash, with no spaces or signs. The opening and the divisor are written with just two digits each.
- A name's 24 characters are counted as a reader sees them, so a letter and its accent are one. Any kind of Unicode space counts as a space, and spaces around a pupil's name are kept.
- Inside a billed name, the spaces and hyphens have to be as billed, so `"Madame Two Moves Ahead"` is a pupil. So is an act's name with a character of no width in it or beside it.
- Characters of no width are allowed among visible ones, but can't make a name by themselves. They include U+200B, a bare accent, a soft hyphen, a variation selector, and the fillers, vowels and endings that only join into a Korean syllable.
- What can't be shown as typed is refused in a name, like a control character: a line or paragraph separator, a mark that changes the direction of text, U+FFFE, U+FFFF, and bytes that aren't UTF-8.
