#!/usr/bin/env python3
"""Holds its own inquest on single matches, and has the teacher mark their reports and posters."""
import random
import re

import teacher
from boxes import check_that_they_are_apart, figure_boxes, hand_boxes, mark_boxes, performer_boxes, star_boxes
from model import ROLES, SingleMatch
from program import make_poster, naming
from reading import SETTLED, STAR_GROWN, group, ropes_among, scenes, words
from viewer import look

NAMES = ["Tom & Zoë", "<Ben> 'B' \"9\"", "W" * 24, "The Class"]

# The posters have to include each of these. With one card left, nobody can slip.
CASES = {"nobody slipped", "a catch passed up"}
for size in range(3, 9):
    CASES |= {(size, f"a slip at turn {number}") for number in range(1, 2 * size - 1)}
    CASES |= {(size, case) for case in ("a slip that's a near miss", "a slip that ends it", "a first card that ends it")}


def check_the_marks(poster, moment, slipped):
    """Each of the turns with these numbers has a mark on its rope, and nothing else is in that place."""
    sights = list(look(poster, moment))
    ropes = ropes_among(sights)
    marks = mark_boxes(poster, sights)
    assert len(marks) == len(slipped)
    for (_, (left, top, right, bottom)), number in zip(marks, slipped):
        rope = ropes[number]
        assert rope.left <= left and right <= rope.right
        assert [other for other in ropes if top <= other.y <= bottom] == [rope]
    others = figure_boxes(poster, moment) + star_boxes(poster, sights)
    others += performer_boxes(poster, moment, sights) + hand_boxes(poster, moment)
    check_that_they_are_apart(others, marks, moment)


def mark_the_poster(poster, match):
    assert teacher.mark_the_sum(poster) == (match.divisor, match.dividend)
    teacher.mark_the_poster(poster, match)
    assert words(poster, "inquest", None) == match.findings() and group(poster, "standings") is None
    starts = scenes(poster)
    for done, start in enumerate(starts):
        check_the_marks(poster, start + STAR_GROWN, [number for number in match.slips if number <= done])
    for moment in (None, *(starts[-1] + later for later in range(200, SETTLED + 1, 200))):
        check_the_marks(poster, moment, list(match.slips))
    for turn, end in zip(match.turns, starts[1:]):
        assert words(poster, "captions", end - 500) == match.caption(turn)


def cases_in(match):
    turns = match.turns
    found = {f"a slip at turn {number}" for number in match.slips}
    if any(turn.number in match.slips for turn in match.near_misses):
        found.add("a slip that's a near miss")
    if match.remainder == 0 and len(turns) in match.slips:
        found.add("a slip that ends it")
    if len(turns) == 1:
        found.add("a first card that ends it")
    cases = {(match.hand_size, case) for case in found}
    if not match.slips:
        cases.add("nobody slipped")
    if any(turn.role == "monitor" and set(turn.fatal) & set(turn.hands["monitor"]) for turn in turns[:-1]):
        cases.add("a catch passed up")
    return cases


def draw_a_match(rng, hand_size):
    """Two pupils play their cards in the order that they're typed, until the sum comes out even.

    Returns the options and the match.
    """
    divisor = rng.randint(11, rng.choice([25, 98]))
    dividend = opening = rng.choice([number for number in range(divisor, 100) if number % divisor])
    typed = ["".join(rng.choices("0123456789", k=hand_size)) for _ in ROLES]
    for card in "".join(map("".join, zip(*typed))):
        if dividend % divisor:
            dividend = 10 * dividend + int(card)
    players = {role: rng.choice(NAMES) for role in ROLES}
    options = ["--sum", f"{opening}/{divisor}", "--cards", "/".join(typed), "--moves", str(dividend)[2:]]
    options += ["--escapist", players["escapist"], "--monitor", players["monitor"]]
    hands = {role: sorted(map(int, hand)) for role, hand in zip(ROLES, typed)}
    return options, SingleMatch(divisor, dividend, hands, players)


def inspect_a_random_match(rng, hand_size, seen):
    """Returns its cases. Marking a poster is slow, so that's kept for a case that hasn't been seen."""
    options, match = draw_a_match(rng, hand_size)
    cases = cases_in(match)
    with naming(options):
        poster, printed = make_poster(*options)
        teacher.check_the_printed_commentary(printed, match)
        if not cases <= seen:
            mark_the_poster(poster, match)
    return cases


def restage_a_tournaments_match(seed, hand_size):
    """Given the featured deal, the same acts play the same match."""
    _, show = make_poster("--seed", seed, "--hand", hand_size, "--deals", 1)
    acts, hands = teacher.read_the_cast(show)
    divisor, whole = re.search(r"^(\d+) \) (\d+)$", show, re.MULTILINE).groups()
    options = ["--sum", f"{whole[:2]}/{divisor}"]
    options += ["--cards", "/".join("".join(map(str, hand)) for hand in hands.values())]
    for role, title in acts.items():
        options += [f"--{role}", title.removeprefix("The ").split()[0]]
    _, printed = make_poster(*options)
    teacher.check_the_printed_commentary(printed, SingleMatch(int(divisor), int(whole), hands, acts))
    assert show.split("MATCH:")[1] in re.sub(r"    Slip!.*\n", "", printed)


def main():
    rng, seen = random.Random(1), set()
    for hand_size in range(3, 9):
        restage_a_tournaments_match(hand_size, hand_size)
        wanted = {case for case in CASES if case[0] == hand_size}
        for count in range(500):
            if count >= 30 and wanted <= seen:
                break
            seen |= inspect_a_random_match(rng, hand_size, seen)
    assert seen == CASES, f"no poster had {CASES - seen}"


if __name__ == "__main__":
    main()
