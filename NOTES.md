# Notes

## Open questions
- SPEC.md doesn't say what a "real near miss" is. Here it's a turn on which the Escapist held a deadly card and brought down a safe one. A card is deadly if it's the fatal digit, or if it leaves a fatal digit that the Hall Monitor holds. A remainder of 1, or a fatal digit that nobody could have played in time, only looks close, and doesn't count.
- SPEC.md doesn't say who starts, or how the Escapist wins. Here he starts, and he's out of the fire door if a remainder is left when both hands are empty.
- SPEC.md doesn't say how Madame weighs what she sees. Should she ever play a trap while she holds a safe card? Here she counts every reply as equally likely, so she may, if each safe card has at least as many replies that would force the Escapist to catch himself. But every Monitor springs a trap, and the others only find those replies by luck. With six cards, it happens in about 1 in 90 of her matches as the Escapist, and a safe card would have won over a third of those. The alternative is that she always prefers a safe card, which would change the standings for some seeds.

## Rules that must always hold
1. Every replay is a correct long division that a teacher could check by hand.
2. The players take turns, and each brings down only digits from their own hand, each card once.
3. He's caught the moment the sum comes out even, and never otherwise.
4. The digit in the spotlight is the one that would finish him, and no other digit would.
5. Each pair of acts plays the same deals from both sides, and the standings count every match once.
6. Every near miss is real, and no match had more of them than the featured one.
7. The same options give the same show.

## Other rules that a user would notice
- A deal has a divisor from 11 to 19, a two-digit opening that's larger and isn't a multiple of it, and two hands from a deck with three of each digit.
- With the same seed and hand size, a longer tournament begins with the same deals.
- An act that likes several cards equally plays the lowest.
- The Escapist can be forced to bring down the fatal digit himself, and that's a win for the Monitor.
- Acts are ranked by wins, and those that are level share a place.
- Among matches with equally many near misses, the featured one dodged the most deadly cards, then lasted longest, then came first. If a tiny tournament has no near miss, it still features a match, and says that it had none.
- A step that the divisor doesn't go into is written out in full, with 0 taken away.
- A viewer that can't animate shows the finished sum.
- The poster replaces any file of that name. If it can't be saved, nothing is printed but the error, and the exit code is 1. A bad option exits with 2.
- If the poster goes where standard output does, as with `-o /dev/stdout` in a pipe or `> poster.svg`, the standings and the match are printed to standard error.
