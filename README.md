# The Great Remainder Escape

Six circus acts duel over long division. The Escapist and the Hall Monitor take turns bringing down a digit from their face-up hands. If the sum ever comes out even, the remainder is caught. If the cards run out first, he's out of the fire door.

The command runs a tournament, prints the standings and the tightest match with its working, and saves them as an animated SVG poster. Open that in a browser. The replay takes about a minute, and then repeats.

    stet build
    tmp/main                                           # saves poster.svg
    tmp/main --seed 6 --deals 100 --hand 5 -o show.svg

`--seed` chooses the deals (1 by default), `--deals` is how many each pair plays from both sides (40), and `--hand` is how many cards each player holds (3 to 8, and 6 by default).

## The acts
As the Monitor, every act plays the fatal digit if it can. As the Escapist, none does unless it must. Otherwise:

| Act | Plays |
|-|-|
| The Hoarder | the digit that he has most copies of |
| The Coward | the digit that leaves the next step furthest short of a multiple, on either side |
| Madame Two-Moves-Ahead | the digit that does best against each reply and her own move after it |
| The Daredevil | a digit that leaves the fatal one in the Escapist's hand, but as the Escapist avoids handing it to the Monitor |
| The Strongman | his highest digit |
| The Parrot | the digit nearest to the last one |

A *near miss* is a turn on which the Escapist held a deadly card and chose a safe one. A deadly card is the fatal digit, or a *trap* that leaves a fatal digit in the Monitor's hand. The featured match has the most near misses.

## What's proved
For every deal, of the calls that return:
- Each line of the working is right, and the quotient and remainder multiply back to the dividend.
- The players take turns, and each brings down only the cards that they were dealt, once each.
- He's caught exactly when the dividend is a multiple of the divisor, and play stops there. He escapes exactly when it isn't and both hands are empty.
- The fatal digit is the one digit that would make the sum come out even, if there is one.
- No Monitor passes up a catch, and no Escapist plays the fatal digit while he holds another.
- A turn counts as a near miss exactly when it fits the definition above.
- A round has each pair of acts play one deal, once from each side.
- Recording a match adds one win, and leaves a featured match with at least as many near misses as either it or the one featured before.

## What's only tested
- Dealing, each act's own taste in cards, and that a match gives each turn to the right act.
- That a whole tournament records every round, credits the right acts and features its tightest match. It's compared with a plain list of all the matches.
- All that's printed or drawn. test/teacher.py stops 72 posters before each choice, and checks the working, the spotlight, the hands and the near misses by its own arithmetic. How the poster looks and moves was checked by eye, in Chromium only.
