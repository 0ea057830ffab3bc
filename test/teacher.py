#!/usr/bin/env python3
"""Reads posters from the built program as a teacher would, by where the figures are on the page."""
import math
import re
from collections import defaultdict

from boxes import check_that_they_are_apart, figure_boxes, performer_boxes, star_boxes
from model import ROLES, Match
from program import make_poster, naming
from reading import SETTLED, STAR_GROWN, cards, find, gold_stars, group, ropes_among, scenes
from reading import tagged_cards, trembling_digits, visible_texts, words
from viewer import SVG, appearances, duration, look, texts

# A still viewer, such as librsvg, draws these elements and ignores the animations.
PLAIN_ELEMENTS = set("svg title desc style defs clipPath pattern g use rect circle ellipse path text".split())
ANIMATIONS = {"animate", "animateTransform"}

# The posters have to include each of these, or some of the checks would never run.
CASES = {
    "a catch by the monitor's card",
    "a catch by the escapist's card",
    "an escape",
    "a near miss",
    "no near miss",
    "0 taken away",
    "no fatal digit",
    "Nobody holds it",
    "The Escapist holds it",
    "The Monitor holds it",
    "They both hold it",
}

# A performer comes closest to a star when it's the last that the match has room for. He survives the
# reply to a near miss, and needs two cards for one, so that's two or three turns before the end.
CASES |= {
    f"{ending} turns after a near miss, with {hand_size} cards"
    for ending in ("a catch 2", "a catch 3", "an escape 3")
    for hand_size in range(3, 9)
}

# Each show is a tournament's seed, hand size and number of deals.
SHOWS = [
    # Short tournaments, at every hand size.
    *((seed, hand_size, 1 + seed % 3) for hand_size in range(3, 9) for seed in range(12)),
    # Long ones, which feature busier matches.
    (1, 6, 40), (6, 6, 40), (1, 8, 2000),
    # No near miss, with an escape and with a quick catch.
    (17, 3, 1), (30, 3, 1),
    # Near misses on all of his turns but the last, or all but two.
    (36, 3, 2), (1, 4, 1), (18, 6, 1), (35, 8, 1),
    # Catches soon after a near miss.
    (18, 3, 1), (14, 4, 1), (15, 4, 1), (15, 5, 1), (13, 7, 1),
]

# A seed, the opening that it deals with four cards each, and the opening that each --divisor then has.
CHOSEN_DIVISORS = [
    (2, 75, {11: 75, 12: 75, 13: 75, 14: 75, 15: 76, 16: 75, 17: 75, 18: 75, 19: 75}),
    (40, 15, {14: 15, 15: 16, 19: 20}),
    (113, 99, {11: 98}),
]


def mark_the_sum(poster, moment=None):
    """Checks each line of the working and its columns. Returns the divisor and the dividend."""
    texts = visible_texts(group(poster, "working"), moment)
    figures = [(int(t.get("x")), int(t.get("y")), t.text) for t in texts if t.text.isdigit()]
    divisor = int(min(figures)[2])
    figures.remove(min(figures))
    columns = sorted({x for x, _, _ in figures})
    rows = defaultdict(dict)
    for x, y, digit in figures:
        assert columns.index(x) not in rows[y], "two figures are in one place"
        rows[y][columns.index(x)] = digit

    def read(row):
        """A line's number, and the column that it ends in."""
        return int("".join(row[column] for column in range(min(row), max(row) + 1))), max(row)

    quotient, dividend, *lines = [read(rows[y]) for y in sorted(rows)]
    assert quotient == (dividend[0] // divisor, dividend[1])
    digits = str(dividend[0])
    expected = []
    for column in range(1, len(digits)):
        times, left = divmod(int(digits[: column + 1]), divisor)
        expected.append((times % 10 * divisor, column))
        if column + 1 < len(digits):
            assert left != 0, "the chase went on after he was caught"
            expected.append((10 * left + int(digits[column + 1]), column + 1))
        else:
            expected.append((left, column))
    assert lines == expected, (lines, expected)
    return divisor, dividend[0]


def check_the_spotlight(poster, moment, turn):
    divisor = turn.divisor
    lowest = 10 * (turn.dividend % divisor)
    if turn.fatal:
        even = lowest + turn.fatal[0]
        reason = f"{even} = {even // divisor} × {divisor}"
        expected = ["FATAL DIGIT", str(turn.fatal[0]), turn.holder(), reason]
    else:
        expected = ["NO FATAL", "DIGIT", f"No multiple of {divisor}", f"from {lowest} to {lowest + 9}"]
    assert words(poster, "spotlight", moment) == expected
    assert trembling_digits(poster, "spotlight", moment) == turn.fatal


def check_the_hands(poster, moment, turn):
    for role, hand in turn.hands.items():
        fatal = [card for card in hand if card in turn.fatal]
        assert cards(poster, role, moment) == hand
        arrows = [s for s in look(group(poster, role), moment) if s.element.tag == SVG + "path"]
        assert len(arrows) == (role == turn.role), "the arrow points at the wrong player"
        assert trembling_digits(poster, role, moment) == fatal
        assert tagged_cards(poster, role, moment, "FATAL") == fatal
        assert tagged_cards(poster, role, moment, "TRAP") == (turn.traps if role == "escapist" else [])


def watch_the_cards_fly(poster, turns):
    """Each card flies from its hand to the end of the dividend, where its digit then appears."""
    working = group(poster, "working")
    falls = working.findall(f"*/*/{SVG}animateTransform[@type='translate']/../..")
    assert len(falls) == len(turns)
    for turn, fall in zip(turns, falls):
        (moment,) = appearances(fall)
        figure = visible_texts(fall, moment)[0]
        hand = texts(group(poster, turn.role), moment - 1)
        card = min(hand, key=lambda sight: sight.y + int(sight.element.get("y")))
        assert card.element.text == figure.text == str(turn.card)
        assert abs(card.x - int(figure.get("x"))) <= 2 and 0 < int(figure.get("y")) - card.y <= 20


def check_the_ropes_and_stars(poster, moment, turns):
    """Each turn so far has a rope, and each near miss a star on that rope and one in the tally."""
    sights = list(look(poster, moment))
    ropes = ropes_among(sights)
    assert len(ropes) == len(turns) + 1
    assert all(upper.left <= lower.left and upper.y < lower.y for upper, lower in zip(ropes, ropes[1:]))

    def rope_under(sight):
        for step, rope in enumerate(ropes):
            if sight.y == rope.y and rope.left <= sight.x <= rope.right:
                return step
        return None

    misses = [turn.number for turn in turns if turn.is_near_miss]
    stars = gold_stars(sights)
    assert [step for step in map(rope_under, stars) if step is not None] == misses
    tally = [star for star in stars if rope_under(star) is None]
    (label,) = [sight.element for sight in sights if sight.element.text == "NEAR MISSES"]
    assert len({star.x for star in tally}) == len(tally) == len(misses)
    assert all(0 < star.y - int(label.get("y")) < 50 for star in tally)

    # In the last frame he may have left by the fire door.
    if moment is not None:
        assert rope_under(find(poster, "chest", sights)) == len(turns)
        if moment < scenes(poster)[-1]:
            behind = rope_under(find(poster, "pursuer", sights))
            assert behind in (len(turns) - 1, len(turns) - 2) or (behind is None and len(turns) < 2)
        assert sum(sight.element.text == "PHEW!" for sight in sights) == misses.count(len(turns))


def check_that_no_figure_is_covered(poster, moment):
    """No performer, net or star is in front of the working."""
    sights = list(look(poster, moment))
    in_front = performer_boxes(poster, moment, sights) + star_boxes(poster, sights)
    check_that_they_are_apart(in_front, figure_boxes(poster, moment), moment)


def check_that_no_star_is_covered(poster, moment):
    """Each star is wholly clear of both performers and the net."""
    sights = list(look(poster, moment))
    check_that_they_are_apart(performer_boxes(poster, moment, sights), star_boxes(poster, sights), moment)


def check_the_reel(poster):
    """All parts of the replay repeat together, or its second showing would be a wrong sum."""
    animations = poster.findall(".//*[@keyTimes]")
    (length,) = {duration(animation) for animation in animations}
    assert length > scenes(poster)[-1] + SETTLED
    assert {animation.get("repeatCount") for animation in animations} == {"indefinite"}


def watch_the_replay(poster, match):
    """Stops the replay before each choice, and again once he has landed."""
    turns, starts = match.turns, scenes(poster)
    assert len(starts) == len(turns) + 1
    assert words(poster, "captions", 0) == [
        "They take turns to bring down a digit. If the sum comes out even, he's caught!",
        "A trap is a card that would make one of the Monitor's digits fatal.",
    ]
    for turn, start, end in zip(turns, starts, starts[1:]):
        assert mark_the_sum(poster, start) == (turn.divisor, turn.dividend)
        assert words(poster, "chest", start) == [str(turn.dividend % turn.divisor)]
        check_the_hands(poster, start, turn)
        check_the_spotlight(poster, start, turn)
        check_the_spotlight(poster, end - 1, turn)
        assert words(poster, "captions", end) == match.caption(turn)
    for done, start in enumerate(starts):
        check_the_ropes_and_stars(poster, start + STAR_GROWN, turns[:done])
    check_the_ropes_and_stars(poster, None, turns)

    # A caption appears as each digit comes down, while both performers are still where they were.
    captioned = [start for caption in group(poster, "captions") for start in appearances(caption)]
    for moment in [*captioned, *starts, None]:
        check_that_no_figure_is_covered(poster, moment)


def watch_the_finale(poster, match):
    start = scenes(poster)[-1]
    left = match.remainder
    cry = "ESCAPED!" if left else "CAUGHT!"
    for moment in (start, start + SETTLED, None):
        assert mark_the_sum(poster, moment) == (match.divisor, match.dividend)
        assert words(poster, "chest", moment) == [str(left)]
        assert words(poster, "spotlight", moment) == [cry, "remainder", str(left)]
    for moment in (start + SETTLED, None, *range(math.ceil(start), int(start + SETTLED), 200)):
        check_that_no_star_is_covered(poster, moment)
    for moment in (start + SETTLED, None):
        assert words(poster, "captions", moment) == match.last_words()
        everything = [text.text for text in visible_texts(poster, moment)]
        assert f"deadly cards dodged: {match.dodged}" in everything
        assert ("DOOR" in everything) == (left == 0), "the fire door opens only for an escape"
        acrobat, monitor = (find(poster, name, look(poster, moment)) for name in ("chest", "pursuer"))
        is_netted = acrobat.y == monitor.y and 90 < acrobat.x - monitor.x < 120
        assert is_netted == (left == 0), "the Monitor reaches him only for a catch"
        assert {role: cards(poster, role, moment) for role in ROLES} == match.turns[-1].hands_after()
    assert poster.findtext(SVG + "desc") == " ".join(match.last_words()) + "."


def read_the_cast(printed):
    """Each side's act and the hand that it was dealt."""
    acts, hands = {}, {}
    for role, title in ROLES.items():
        acts[role], hand = re.search(rf"^{title} +(\D+?) +(\d.*)$", printed, re.MULTILINE).groups()
        hands[role] = list(map(int, hand.split()))
    assert acts["escapist"] != acts["monitor"]
    return acts, hands


def check_that_a_still_viewer_can_draw_it(poster):
    unknown = {element.tag.removeprefix(SVG) for element in poster.iter()} - PLAIN_ELEMENTS - ANIMATIONS
    assert not unknown, f"a still viewer may leave out {unknown}"


def check_the_title(poster):
    """Its words may be repeated, as their own shadows."""
    lettering = "".join(text.text for text in visible_texts(poster, None))
    assert re.match("THE GREAT(REMAINDER)+ESCAPE", lettering), lettering[:30]


def check_the_billing(poster, players):
    headline = f"★ Tonight! {players['escapist']} flees {players['monitor']} ★"
    for moment in (0, None):
        assert headline in [text.text for text in visible_texts(poster, moment)]
        for role, title in ROLES.items():
            assert words(poster, role, moment)[:2] == [title.upper(), players[role]]


def check_the_printed_commentary(printed, match):
    assert re.search(rf"MATCH: {len(match.near_misses)} near miss(es)?, {match.dodged} deadly cards? dodged\n", printed)
    lines = [""]
    for turn in match.turns:
        threat = f"The {turn.fatal[0]} is fatal. {turn.holder()}." if turn.fatal else "No digit is fatal."
        lines.append(f"{turn.number:2}. {threat} " + "\n    ".join(match.caption(turn)))
    assert printed.endswith("\n".join([*lines, "", *match.end_of_report(), ""]))


def compare_the_standings(poster, printed, deal_count):
    """The poster bills what was printed, and each of the 30 matches of a deal has one winner."""
    rows = re.findall(r"^(\d)  (.+?) +(\d+) +(\d+) +(\d+)  (.+)$", printed, re.MULTILINE)
    assert len(rows) == 6 and sum(int(row[2]) for row in rows) == 30 * deal_count
    expected = []
    for place, act, wins, escapes, catches, billing in rows:
        total = "1 win" if wins == "1" else f"{int(wins):,} wins"
        expected += [place, act, billing, total, f"{int(escapes):,} fleeing, {int(catches):,} hunting"]
    assert words(poster, "standings", None) == expected


def mark_the_poster(poster, match):
    check_that_a_still_viewer_can_draw_it(poster)
    check_the_title(poster)
    check_the_billing(poster, match.players)
    check_the_reel(poster)
    watch_the_replay(poster, match)
    watch_the_cards_fly(poster, match.turns)
    watch_the_finale(poster, match)


def mark_a_show(seed, hand_size, deal_count, *more):
    """Returns the featured match."""
    options = ["--seed", seed, "--hand", hand_size, "--deals", deal_count, *more]
    with naming(options):
        poster, printed = make_poster(*options)
        assert printed.splitlines()[1] == visible_texts(poster, None)[-1].text
        compare_the_standings(poster, printed, deal_count)
        acts, hands = read_the_cast(printed)
        assert [len(hand) for hand in hands.values()] == [hand_size, hand_size]
        match = Match(*mark_the_sum(poster), hands, acts)
        mark_the_poster(poster, match)
        check_the_printed_commentary(printed, match)
    return match


def mark_the_chosen_divisors(seed, dealt, openings):
    """A tournament of one deal has to feature it, so its cards can be seen with and without --divisor.

    Returns the featured matches.
    """
    plain = mark_a_show(seed, 4, 1)
    assert plain.opening == dealt
    featured = [plain]
    for divisor, opening in openings.items():
        match = mark_a_show(seed, 4, 1, "--divisor", divisor)
        assert (match.opening, match.divisor, match.hands) == (opening, divisor, plain.hands), (seed, divisor)
        featured.append(match)
    return featured


def cases_in(match):
    cases = {turn.holder() if turn.fatal else "no fatal digit" for turn in match.turns}
    cases.add("an escape" if match.remainder else f"a catch by the {match.turns[-1].role}'s card")
    cases.add("a near miss" if match.near_misses else "no near miss")
    if "0" in str(match.quotient):
        cases.add("0 taken away")
    ending = "an escape" if match.remainder else "a catch"
    for turn in match.near_misses:
        later = len(match.turns) - turn.number
        if later <= 3:
            cases.add(f"{ending} {later} turns after a near miss, with {match.hand_size} cards")
    return cases


def main():
    featured = [mark_a_show(*show) for show in SHOWS]
    for seed, dealt, openings in CHOSEN_DIVISORS:
        featured += mark_the_chosen_divisors(seed, dealt, openings)
    seen = {case for match in featured for case in cases_in(match)}
    assert seen == CASES, f"no poster had {CASES - seen}"


if __name__ == "__main__":
    main()
