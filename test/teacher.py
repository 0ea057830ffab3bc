#!/usr/bin/env python3
"""Marks tournaments' posters and reports as a teacher would, by where the figures are on the page."""
import re

from model import Match
from poster_checks import mark_the_poster
from program import make_poster, naming
from reading import visible_texts, words
from report_checks import check_the_printed_commentary, read_the_cast
from scene_checks import mark_the_sum

# The posters have to include each of these, or some of the checks would never run.
CASES = {
    "a catch by the monitor's card",
    "a catch by the escapist's card",
    "an escape",
    "a near miss",
    "no near miss",
    "0 taken away",
    "no fatal digit",
    "Nobody holds it",
    "The Escapist holds it",
    "The Monitor holds it",
    "They both hold it",
}

# A performer comes closest to a star when it's the last that the match has room for. He survives the
# reply to a near miss, and needs two cards for one, so that's two or three turns before the end.
CASES |= {
    f"{ending} turns after a near miss, with {hand_size} cards"
    for ending in ("a catch 2", "a catch 3", "an escape 3")
    for hand_size in range(3, 9)
}

# Each show is a tournament's seed, hand size and number of deals.
SHOWS = [
    # Short tournaments, at every hand size.
    *((seed, hand_size, 1 + seed % 3) for hand_size in range(3, 9) for seed in range(12)),
    # Long ones, which feature busier matches.
    (1, 6, 40), (6, 6, 40), (1, 8, 2000),
    # No near miss, with an escape and with a quick catch.
    (17, 3, 1), (30, 3, 1),
    # Near misses on all of his turns but the last, or all but two.
    (36, 3, 2), (1, 4, 1), (18, 6, 1), (35, 8, 1),
    # Catches soon after a near miss.
    (18, 3, 1), (14, 4, 1), (15, 4, 1), (15, 5, 1), (13, 7, 1),
]

# A seed, the opening that it deals with four cards each, and the opening that each --divisor then has.
CHOSEN_DIVISORS = [
    (2, 75, {11: 75, 12: 75, 13: 75, 14: 75, 15: 76, 16: 75, 17: 75, 18: 75, 19: 75}),
    (40, 15, {14: 15, 15: 16, 19: 20}),
    (113, 99, {11: 98}),
]


def compare_the_standings(poster, printed, deal_count):
    """The poster bills what was printed, and each of the 30 matches of a deal has one winner."""
    rows = re.findall(r"^(\d)  (.+?) +(\d+) +(\d+) +(\d+)  (.+)$", printed, re.MULTILINE)
    assert len(rows) == 6 and sum(int(row[2]) for row in rows) == 30 * deal_count
    expected = []
    for place, act, wins, escapes, catches, billing in rows:
        total = "1 win" if wins == "1" else f"{int(wins):,} wins"
        expected += [place, act, billing, total, f"{int(escapes):,} fleeing, {int(catches):,} hunting"]
    assert words(poster, "standings", None) == expected


def mark_a_show(seed, hand_size, deal_count, *more):
    """Returns the featured match."""
    options = ["--seed", seed, "--hand", hand_size, "--deals", deal_count, *more]
    with naming(options):
        poster, printed = make_poster(*options)
        assert printed.splitlines()[1] == visible_texts(poster, None)[-1].text
        compare_the_standings(poster, printed, deal_count)
        acts, hands = read_the_cast(printed)
        assert [len(hand) for hand in hands.values()] == [hand_size, hand_size]
        match = Match(*mark_the_sum(poster), hands, acts)
        mark_the_poster(poster, match)
        check_the_printed_commentary(printed, match)
    return match


def mark_the_chosen_divisors(seed, dealt, openings):
    """A tournament of one deal has to feature it, so its cards can be seen with and without --divisor.

    Returns the featured matches.
    """
    plain = mark_a_show(seed, 4, 1)
    assert plain.opening == dealt
    featured = [plain]
    for divisor, opening in openings.items():
        match = mark_a_show(seed, 4, 1, "--divisor", divisor)
        assert (match.opening, match.divisor, match.hands) == (opening, divisor, plain.hands), (seed, divisor)
        featured.append(match)
    return featured


def cases_in(match):
    cases = {turn.holder() if turn.fatal else "no fatal digit" for turn in match.turns}
    cases.add("an escape" if match.remainder else f"a catch by the {match.turns[-1].role}'s card")
    cases.add("a near miss" if match.near_misses else "no near miss")
    if "0" in str(match.quotient):
        cases.add("0 taken away")
    ending = "an escape" if match.remainder else "a catch"
    for turn in match.near_misses:
        later = len(match.turns) - turn.number
        if later <= 3:
            cases.add(f"{ending} {later} turns after a near miss, with {match.hand_size} cards")
    return cases


def main():
    featured = [mark_a_show(*show) for show in SHOWS]
    for seed, dealt, openings in CHOSEN_DIVISORS:
        featured += mark_the_chosen_divisors(seed, dealt, openings)
    seen = {case for match in featured for case in cases_in(match)}
    assert seen == CASES, f"no poster had {CASES - seen}"


if __name__ == "__main__":
    main()
