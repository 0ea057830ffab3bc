# Notes

## Rules that must always hold
1. Every replay is a correct long division that a teacher could check by hand.
2. The players take turns, and each brings down only digits from their own hand, each card once.
3. He's caught the moment the sum comes out even, and never otherwise.
4. The digit in the spotlight is the one that would finish him, and no other digit would.
5. Each pair of acts plays the same deals from both sides, and the standings count every match once.
6. Every near miss is real, and no match had more of them than the featured one.
7. The same options give the same show.
8. A near miss is a turn on which the Escapist held a deadly card and brought down a safe one. A card is deadly if it's the fatal digit, or a trap, which would make one of the Monitor's digits fatal. Any other card is safe.
9. The Escapist starts, and he escapes if a remainder is left when both hands are empty.
10. As the Escapist, Madame never brings down a deadly card while she holds a safe one.
11. When the replay ends, there's one star in view on the ropes for each near miss.
12. Every slip is real, and none is missed: each digit named wins against any defence, and no other does. A slip is a turn on which the player, pupil or act, held a winning card and brought down one that wasn't.
13. A single match is replayed exactly as it was given, or refused. A refusal prints no report and leaves any poster untouched.
14. The rules of the sum, the hands, the spotlight and near misses (1 to 4, 8, 9 and 11) hold for pupils too.
15. When the replay of a single match ends, each slip has a mark in full view on its own rope, clear of the figures and the stars.
16. Every deal has a two-digit opening that's larger than its divisor and isn't a multiple of it.
17. With `--divisor`, every match of the tournament divides by that number, and each deal has the hands that it has without the option. It has the same opening too, unless that would break rule 16.
18. An act's short or billed name always means that act, in capitals or not, and with any spaces at either end.
19. No option is silently replaced by a later one. One that's given twice is refused by name, even with the same value, and `-o` and `--out` are one option.
20. A poster on paper shows its finale on one page, whenever it was printed, just as a viewer that can't animate shows it.
21. A tournament says exactly how many of its openings moved, if any did, in the report and at the foot of the poster. Each such deal counts once, whether or not it's featured.

## Other rules that a user would notice
- A tournament's deal has a divisor from 11 to 19, drawn or chosen, and two hands from a deck with three of each digit.
- An opening that doesn't suit the chosen divisor moves to the nearest one that does, and upward if two are as near.
- With the same seed and hand size, a longer tournament begins with the same deals.
- An act that likes several cards equally plays the lowest.
- Any act but Madame may walk into a trap while it holds a safe card.
- The Escapist can be forced to bring down the fatal digit himself, or as a pupil choose to, and that's a win for the Monitor.
- Acts are ranked by wins, and those that are level share a place.
- Among matches with equally many near misses, the featured one dodged the most deadly cards, then lasted longest, then came first. If a tiny tournament has no near miss, it still features a match, and says that it had none.
- A step that the divisor doesn't go into is written out in full, with 0 taken away.
- At the finale, each star is on the rope of its own turn, wholly clear of both performers and the net. No star or performer at rest covers a figure of the working, though a digit may pass behind a star as it falls into place.
- A viewer that can't animate shows the finished sum, with all of its stars.
- Rule 20 is for the poster's own file, or an `<object>` in a web page. Inside an `<img>`, the poster can't tell that it's being printed.
- The poster replaces any file of that name. If it can't be saved, nothing is printed but the error, and the exit code is 1. A bad option exits with 2.
- If the poster goes where standard output does, as with `-o /dev/stdout` in a pipe or `> poster.svg`, the report is printed to standard error. An unfinished match has no poster, so its report always goes to standard output.
- `--sum`, `--cards` and `--moves` take only the digits 0 to 9 and the one slash, with no spaces or signs. The opening and the divisor are written with just two digits each.
- A name's 24 characters are counted as a reader sees them, so a letter and its accent are one. Any kind of Unicode space counts as a space, and spaces around a pupil's name are kept.
- Inside a billed name, the spaces and hyphens have to be as billed, so `"Madame Two Moves Ahead"` is a pupil. So is an act's name with a character of no width in it or beside it.
- The characters of no width, which can't make a name by themselves, include a bare accent, a soft hyphen, a variation selector, and the fillers, vowels and endings that only join into a Korean syllable.
- What can't be shown as typed is refused like a control character: a line or paragraph separator, a mark that changes the direction of text, U+FFFE, U+FFFF, and bytes that aren't UTF-8.
- A near miss doesn't depend on who the Monitor is. A trap is deadly even if a pupil then passes up the catch.
- A slip's line comes up with its turn's caption, and stays until the next card is down, as a near miss's does. A tournament shows no slips.
