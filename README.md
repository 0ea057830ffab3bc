# The Great Remainder Escape

Six circus acts duel over long division. The Escapist and the Hall Monitor take turns bringing down a digit from their face-up hands. If the sum ever comes out even, the remainder is caught. If the cards run out first, he's out of the fire door.

The command runs a tournament, prints the standings and the tightest match with its working, and saves them as an animated SVG poster. Open that in a browser. The replay takes about a minute with six cards each, and then repeats.

    stet build
    tmp/main                                           # saves poster.svg
    tmp/main --seed 6 --deals 100 --hand 5 -o show.svg

`--seed` chooses the deals (1 by default), `--deals` is how many each pair plays from both sides (40), and `--hand` is how many cards each player holds (3 to 8, and 6 by default). An option that's given twice is refused, even with the same value, and `-o` and `--out` are one option.

Each deal draws its own divisor. To practise just one, from 11 to 19, add `--divisor`:

    tmp/main --seed 2 --deals 1 --hand 4               # 75 ÷ 11
    tmp/main --seed 2 --deals 1 --hand 4 --divisor 12  # 75 ÷ 12, with the same hands

Every deal keeps its hands. It keeps its opening too, unless that's a multiple of your divisor or is smaller. Then the opening moves to the nearest one that works, so 84 ÷ 12 becomes 85 ÷ 12, and 14 ÷ 19 becomes 20 ÷ 19. The line that describes the tournament, in the report and at the foot of the poster, then counts the deals whose opening moved, featured or not:

    30 matches: every pair, both sides, 1 deal of 4 cards each, seed 1, divisor 12 (1 opening moved to suit it)

With several deals, another divisor may feature a match from another deal.

## Printing the poster
Open the poster's own file in a browser, and print it from there (Ctrl+P) at any moment of the replay. The paper gets the finale on one page: the whole working, the verdict, and every star and slip's mark. Upright paper suits it best. This was tried in Chromium 156, by printing to PDF on A4, A3 and Letter, and in no other browser.

If you put the poster in a web page, use `<object>`. Chromium doesn't apply a picture's styles for print inside an `<img>`, so that page prints an unfinished sum.

## A single match
Put your pupils' game on a poster, or let them take on an act:

    tmp/main --sum 50/13 --cards 1479/0358 --escapist "The Class" --monitor madame --moves 4

The first four options go together, and don't mix with `--seed`, `--deals`, `--hand` or `--divisor`. `-o` works as above.

- `--sum` is the opening and the divisor. The divisor is from 11 to 98. The opening has two digits, is larger, and isn't a multiple of it.
- `--cards` is the Escapist's hand and the Monitor's: equally many digits, 3 to 8 each, in any order and with any repeats.
- `--escapist` and `--monitor` are each `hoarder`, `coward`, `madame`, `daredevil`, `strongman` or `parrot`, or that act's billed name from the table below, such as `"The Coward"`. Capitals, and spaces at either end, make no difference to these twelve. Any other name, such as `"The Cowards"`, is a pupil's, and is kept as typed. It has 1 to 24 characters, and no control characters. It can't be just spaces and characters of no width, such as U+200B, though those are allowed among visible ones.
- `--moves` lists only the pupils' cards, in the order played. A pupil may bring down any card in their hand.

If the moves run out, it prints the match so far and saves no poster. Add the next card to the same `--moves`, so that `4` becomes `47`, and run it again:

    The Class to play, from 1 7 9. The 1 is fatal. The Escapist holds it.

A card *wins* if its player can then force a win, whatever the opponent does. A *slip* is a turn on which a pupil or an act held a winning card and brought down one that wasn't. The report and the poster name the digits that would have won, and the poster hangs a red tag with a cross on that rope. A finished match ends with the inquest, which says who wins the deal with best play, and that the last slip decided the match.

A card that the pupil doesn't hold, moves that are left over after the end, or any other mistake is refused with exit code 2, and any poster is left alone.

Names have three limits:
- A rare sign may look blank, as an empty Braille cell does, or overrun its room on the poster, as a long run of ‱ does.
- Many joined emoji, such as families, make a name tiny on the poster.
- A right-to-left name may turn its row of the report's cast around. The cards are still the right ones.

## The acts
As the Monitor, every act plays the fatal digit if it can. As the Escapist, none does unless it must. Otherwise:

| Act | Plays |
|-|-|
| The Hoarder | the digit that he has most copies of |
| The Coward | the digit that leaves the next step furthest short of a multiple, whichever role he has |
| Madame Two-Moves-Ahead | as the Escapist, a safe card if she has one, and among those the digit that leaves the fewest replies that end in a catch, at once or on her own next move. With no safe card, she chooses a trap in the same way. As the Monitor, the digit that leaves the most such replies |
| The Daredevil | a digit that makes one of the Escapist's digits fatal, but as the Escapist avoids making one of the Monitor's fatal |
| The Strongman | his highest digit |
| The Parrot | the digit nearest to the last one |

A *near miss* is a turn on which the Escapist held a deadly card and chose a safe one. A deadly card is the fatal digit, or a *trap*, which would make one of the Monitor's digits fatal. The featured match has the most near misses.

## What's proved
These hold for every tournament and every single match, so long as the command finishes without a panic. They cover playing the matches, scoring them and finding the slips. Reading the options, printing the report and drawing the poster are only tested.

**The sum**
- Each line of the working is right, and the quotient and remainder multiply back to the dividend. No chase can overflow it.
- The fatal digit is the one digit that would make the sum come out even, if there is one.

**A match**
- A tournament's deal has a divisor from 11 to 19, a larger opening, and two hands of the size that was asked for. A single match's deal has a divisor from 11 to 98, a larger opening, and two hands of the same size, from 3 to 8.
- The players take turns, and each brings down only the cards that they were dealt, once each.
- The Escapist is caught exactly when the dividend is a multiple of the divisor, and play stops there. He escapes exactly when it isn't and both hands are empty.
- A match's turns lead from the deal to the end with none missing, and their cards are the digits that the working brings down. On an act's side, each is that act's choice.
- No act passes up a catch as the Monitor, or as the Escapist plays the fatal digit while it holds another. Otherwise each act plays as the table above says, and takes the lowest of cards that it likes equally. src/tastes.stet has that table as arithmetic.
- As the Escapist, Madame never brings down a deadly card while she holds a safe one. So she's only caught, at once or by the reply, on a turn when all of her cards were deadly.
- A turn counts as a near miss exactly when it fits the definition above, and the cards dodged are the deadly ones that the Escapist held on those turns.
- He survives every near miss and the reply to it. Whenever he does play a deadly card, he's caught at once or by the reply, so long as the Monitor is an act.

**A single match**
- It has the deal and the players that were given, and the pupils' cards are just the moves that were given, in order. It's only unfinished if a pupil is to play.
- Moves are refused only if one isn't in the pupil's hand, or comes after the end.
- Every slip is real, and none is missed. Each names the winning digits in the player's hand, once each and lowest first, and no others. The inquest names the side that can force a win from the deal.
- In any finished match, a player who brings down a winning card, and doesn't slip later, takes the match. A player who brings down any other card loses it, unless the opponent slips later.

**A tournament**
- Each pair of acts plays each deal once from each side, and no other match is counted.
- With `--divisor`, every match divides by that number, and each deal has the hands that it has without the option. It has the same opening if that's larger than the divisor and isn't a multiple of it, and otherwise the nearest one that works. Without the option, each deal is just as the seed dealt it.
- A deal counts as having its opening moved exactly when a divisor was chosen, and the opening that was dealt is a multiple of it or is smaller. Adding those deals up is only tested.
- An act's escapes and catches are just the matches that it won on each side, and every match is counted once. Adding the two to make its Wins figure is only tested.
- The standings list each act once, in order of wins. Its place is one more than the number of acts with more wins.
- The featured match is one of those played, and none had more near misses. Ties go to the most cards dodged, then the most turns, then the earliest.

## What's checked as it runs
Any of these would stop the command with a panic: an opening that's a multiple of its divisor, a card that isn't in the mover's hand, a move after the end, a poster of an unfinished match, or an animation whose times are out of order. A pupil's wrong move is refused before it gets that far.

## What's only tested
- That dealing finishes, and takes its cards from one deck with three of each digit. Over 9,000 deals, no divisor or digit is favored and hardly a deal comes twice.
- That an opening moves upward when two are as near.
- That each act is billed under its own name.
- That any single match takes under two seconds. Of 22,000 deals of eight different digits each, the one with the most to search takes about 0.15 s.
- The options, with how a single match's digits and names are read, the refusals' words, the exit codes, where the poster and the printed text go, and that the same options give the same show. An act's names are tried with drawn capitals and spaces, each option is tried twice over, and every printable Unicode character is tried as a name.
- The number of moved openings that a tournament gives. It's compared with a separate count, on drawn tournaments and on ten long ones, and Chromium measures a long foot line.
- All that's printed. The working's lines and columns are checked for every step that the divisors 11 to 98 allow, and on generated matches. Twenty-eight whole reports, in src/reports, are compared word for word.
- All that's drawn. test/teacher.py stops 102 posters at each turn and at the finale. By its own arithmetic it checks the working, the spotlight and its notes, what trembles, the hands, whose turn it is, where each card flies to, the captions, the stars, the cards dodged and the fire door. It checks where both performers stand, and that no performer, net or star hides a figure. Through the finale, and in a still, it checks that each star is wholly clear of both performers and the net. For that it sees, at every hand size, each ending that can closely follow a near miss. It also checks the title, the printed commentary, and that the poster has the printed standings, cast and description of the tournament.
- How slips are printed and drawn. test/inspector.py solves at least 180 random matches by itself, and compares their slips and inquests. The teacher marks enough of their posters to see a slip on every turn that can have one, at every hand size. Each slip's line has to be shown in its turn, and its mark has to be on its own rope, clear of the figures, stars, performers, net, cards and names.
- Printing. test/printer.py prints six posters from Chromium, each at nine moments of its replay, and on several sizes of paper between them. Each PDF has to be one page, and the same as that of the poster without its animations, which is the still that the teacher marks. On screen, the styles for print have to change nothing. The script is skipped if Chromium isn't installed.
- That names fit. An SVG can't measure its text, so each character of a name gets room for a wide one of its kind. A long name made of rare signs that are wider still, such as ‱, can overrun.

The teacher reads the SVG with a small viewer of its own, and not with a browser. How the poster looks was checked by eye, in Chromium and as a still in librsvg, with the font DejaVu Serif. No test looks at other overlaps, at the swing of the net or at the performers in mid-air before the finale.
