# The Great Remainder Escape

This program turns long division into a chase for a class to watch or play. It runs a tournament among six circus acts, or a single match with your pupils. It prints the working, and saves an animated SVG poster that replays the match in a browser.

## The game
A match starts with a two-digit *opening* and a divisor, such as 50 ÷ 13. The remainder is an acrobat running for the fire door. Two players each hold a face-up hand of digits, and take turns bringing one down into the sum. The Escapist goes first, and wins if there's still a remainder when the cards run out. The Hall Monitor wins the moment the sum comes out even, whoever's card did it.

At most one digit can make the next step come out even, and that's the *fatal* digit. 50 ÷ 13 leaves 11, so the 7 is fatal, because 117 = 9 × 13. A *trap* is a card of the Escapist's that would make one of the Monitor's digits fatal. The fatal digit and the traps are *deadly*, and other cards are *safe*. A *near miss* is a turn on which the Escapist held a deadly card and chose a safe one. Each earns a star on the poster.

## Running a tournament
Build the program, and run it:

    stet build
    tmp/main
    tmp/main --seed 6 --deals 100 --hand 5 -o show.svg

A *deal* is an opening, a divisor from 11 to 19, and two hands from a deck with three of each digit. Every pair of acts plays every deal from both sides. The program prints the standings and features the match with the most near misses. It saves the poster as poster.svg, or where `-o` says.

`--seed` chooses the deals (1 by default), `--deals` says how many there are (40), and `--hand` gives each player 3 to 8 cards (6). To practise one divisor from 11 to 19, add `--divisor`:

    tmp/main --seed 2 --deals 1 --hand 4               # 75 ÷ 11
    tmp/main --seed 2 --deals 1 --hand 4 --divisor 12  # 75 ÷ 12, with the same hands

An opening that's a multiple of your divisor, or is smaller, moves to the nearest one that works, so 84 ÷ 12 becomes 85 ÷ 12. The report and the poster say how many moved. With several deals, another divisor may feature another deal.

### The acts
As the Monitor, every act plays the fatal digit if it can. As the Escapist, none does unless it must. Otherwise each follows its own taste, and plays the lowest of the cards that it likes equally.

| Act | Short name | Plays |
|-|-|-|
| The Hoarder | `hoarder` | He plays the digit that he has most copies of. |
| The Coward | `coward` | In either role, he leaves the next step as far short of a multiple as he can. |
| Madame Two-Moves-Ahead | `madame` | She counts the replies that end in a catch, at once or on her own next move. As the Monitor, she leaves the most. As the Escapist, she leaves the fewest that a safe card can, or that a trap can if she has no safe card. |
| The Daredevil | `daredevil` | He makes one of the Escapist's digits fatal, but as the Escapist avoids making one of the Monitor's fatal. |
| The Strongman | `strongman` | He plays his highest digit. |
| The Parrot | `parrot` | It plays the digit nearest to the last one. |

## Playing a single match
Pupils can play each other, or take on an act:

    tmp/main --sum 50/13 --cards 1479/0358 --escapist "The Class" --monitor madame --moves 4

- `--sum` is the opening and a divisor from 11 to 98. The opening has to be larger, and not a multiple of it.
- `--cards` is the Escapist's hand and then the Monitor's. They have equally many digits, from 3 to 8, in any order and with any repeats.
- `--escapist` and `--monitor` each take an act's short or full name, in capitals or not. Any other name is a pupil's, and is kept as typed. It has up to 24 characters, at least one of them visible, and no control characters.
- `--moves` lists only the pupils' cards, in the order played. A pupil may bring down any card in their hand.

The first four options go together, and don't mix with `--seed`, `--deals`, `--hand` or `--divisor`. When the moves run out, the program prints the match so far and saves no poster. The command above ends with this line:

    The Class to play, from 1 7 9. The 1 is fatal. The Escapist holds it.

Add each new card to the same `--moves`, and run it again. Once the match is over, you get its poster:

    tmp/main --sum 50/13 --cards 1479/0358 --escapist "The Class" --monitor madame --moves 4971

A card *wins* if its player can then force a win, whatever the opponent does. A *slip* is a turn on which a player held a winning card and brought down one that wasn't. In a single match, the report and the poster name the digits that would have won, and the poster hangs a red tag on that turn's rope. A finished match ends with an *inquest*, which says who wins the deal with best play, and that the last slip, if any, decided the match.

A wrong option or move is refused with exit code 2, and any poster is left alone.

## Printing the poster
Open the poster's own file in a browser. The replay takes about a minute with six cards each, and then repeats. Print it (Ctrl+P) at any moment, and you get the finished sum on one page, with the verdict and every star and tag. Upright paper suits it best.

## What's proved
These hold for every tournament and single match, so long as the command finishes without a panic.

- Each step of the long division is right, and no match can overflow it. The fatal digit is the one digit that would make the sum come out even, if there is one.
- Every deal's divisor and hand size are within the limits above, and its opening is larger than its divisor.
- The players take turns, and bring down only the cards that they were dealt, once each. Those cards are the digits of the sum. The acrobat is caught exactly when it comes out even, and escapes exactly when both hands are empty and it hasn't.
- Each act plays as described above, which src/tastes.stet puts as arithmetic. As the Escapist, Madame is only caught, at once or by the reply, when all of her cards were deadly.
- Near misses, and the deadly cards dodged on them, are counted exactly. The Escapist survives every near miss and the reply to it. If he plays a deadly card against an act, he's caught at once or by the reply.
- A single match has the deal, the players and the moves that were given, and is only unfinished if a pupil is to play. A move is refused only if it isn't in the pupil's hand, or comes after the end.
- Every slip is real, none is missed, and each names just the winning digits. The inquest names the side that can force a win. A player who brings down a winning card wins unless they slip later, and one who brings down another loses unless the opponent does.
- Each pair of acts plays each deal once from each side, and an act's escapes and catches are just the matches that it won on each side. The standings list each act once, in order of wins, and acts that are level share a place.
- The featured match was played, and none had more near misses. Ties go to the most cards dodged, then the most turns, then the earliest.
- With `--divisor`, every match divides by that number, and each deal keeps its hands. Its opening moves, and counts as moved, only when it has to, and then to the nearest one that works. Without the option, each deal is as the seed dealt it.

Some rules are checked on every call instead. The command would panic on an opening that's a multiple of its divisor, an illegal move, a poster of an unfinished match or a malformed animation. A teacher's or pupil's mistake is refused before it gets that far.

## What's only tested
- Reading the options, the words of a refusal, the exit codes and where the output goes are only tested. So is getting the same show from the same options.
- Everything that's printed or drawn is only tested, including each act's name. The reports in src/reports are compared word for word, and the scripts in test/ check posters turn by turn against their own model of the game.
- It's only tested that dealing finishes, is fair and uses one deck, and that an opening moves upward when two are as near.
- Adding up the moved openings, and adding an act's escapes and catches to make its Wins figure, are only tested.
- That a single match takes under two seconds is only tested, on the hardest of 22,000 deals.
- Printing on paper is only tested, and that test is skipped where Chromium isn't installed.

`stet prove` checks the proofs, and `stet test --scripts` runs all of the tests.

## Known limits
- Printing was tried only in Chromium 156, to PDF on A4, A3 and Letter.
- To put the poster in a web page, use `<object>`. Inside an `<img>`, Chromium prints an unfinished sum.
- An SVG can't measure its text, so the room for a name is a guess. A long run of a rare sign such as ‱ may overrun it, and many joined emoji, such as families, make a name tiny. A few signs, such as an empty Braille cell, look blank.
- A right-to-left name may turn its line at the top of the report around. The cards are still the right ones.
- The tests read posters mostly with a small viewer of their own. They check that figures, stars and tags aren't covered, but don't look at other overlaps, the swing of the net or the performers in mid-air before the finale. How the poster looks was checked by eye, in Chromium and librsvg, with the font DejaVu Serif.
