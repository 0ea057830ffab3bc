#!/usr/bin/env python3
"""Holds its own inquest on single matches, and has the teacher mark their reports and posters."""
import random
import re
from functools import lru_cache

import teacher
from boxes import check_that_they_are_apart, figure_boxes, hand_boxes, mark_boxes, performer_boxes, star_boxes
from program import make_poster
from reading import SETTLED, STAR_GROWN, group, ropes_among, scenes, words
from teacher import ROLES
from viewer import look

OTHER = {"escapist": "monitor", "monitor": "escapist"}
NAMES = ["Tom & Zoë", "<Ben> 'B' \"9\"", "W" * 24, "The Class"]

# The posters have to include each of these. With one card left, nobody can slip.
CASES = {"nobody slipped", "a catch passed up"}
for size in range(3, 9):
    CASES |= {(size, f"a slip at turn {number}") for number in range(1, 2 * size - 1)}
    CASES |= {(size, case) for case in ("a slip that's a near miss", "a slip that ends it", "a first card that ends it")}


def without(hand, card):
    return hand[: hand.index(card)] + hand[hand.index(card) + 1 :]


@lru_cache(None)
def wins(divisor, left, role, card, hand, other_hand):
    """Whether this card ends the match in its player's favor, or leaves the other side no winning card."""
    after = (10 * left + card) % divisor
    if after == 0 or not other_hand:
        return role == ("escapist" if after else "monitor")
    kept = without(hand, card)
    return not any(wins(divisor, after, OTHER[role], reply, other_hand, kept) for reply in other_hand)


def hold_an_inquest(divisor, whole, hands):
    """The turns, with their slips, and the two lines of findings."""
    turns = teacher.retell(divisor, whole, hands)
    for turn in turns:
        hand, other_hand = tuple(turn.hands[turn.role]), tuple(turn.hands[OTHER[turn.role]])
        left = turn.dividend % divisor
        winning = [card for card in sorted(set(hand)) if wins(divisor, left, turn.role, card, hand, other_hand)]
        turn.missed_wins = [] if turn.card in winning else winning
        if turn is turns[0]:
            favorite = ROLES["escapist" if winning else "monitor"]
    slips = slipped(turns)
    count = "1 slip" if len(slips) == 1 else f"{len(slips)} slips"
    decided = f"{count}. The match was decided at turn {slips[-1]}." if slips else "Nobody slipped."
    return turns, [f"With best play, the {favorite} wins this deal.", decided]


def slipped(turns):
    return [number for number, turn in enumerate(turns, 1) if turn.missed_wins]


def check_the_marks(poster, moment, turns):
    """Each slip so far has a mark on its rope, and nothing else is in that place."""
    sights = list(look(poster, moment))
    ropes = ropes_among(sights)
    marks = mark_boxes(poster, sights)
    assert len(marks) == len(slipped(turns))
    for (_, (left, top, right, bottom)), number in zip(marks, slipped(turns)):
        rope = ropes[number]
        assert rope.left <= left and right <= rope.right
        assert [other for other in ropes if top <= other.y <= bottom] == [rope]
    others = figure_boxes(poster, moment) + star_boxes(poster, sights)
    others += performer_boxes(poster, moment, sights) + hand_boxes(poster, moment)
    check_that_they_are_apart(others, marks, moment)


def mark_the_poster(poster, turns, divisor, whole, players, findings):
    assert teacher.mark_the_sum(poster) == (divisor, whole)
    teacher.mark_the_poster(poster, turns, divisor, whole, players)
    assert words(poster, "inquest", None) == findings and group(poster, "standings") is None
    starts = scenes(poster)
    for done, start in enumerate(starts):
        check_the_marks(poster, start + STAR_GROWN, turns[:done])
    for moment in (None, *(starts[-1] + later for later in range(200, SETTLED + 1, 200))):
        check_the_marks(poster, moment, turns)
    for turn, end in zip(turns, starts[1:]):
        assert words(poster, "captions", end - 500) == turn.caption()


def cases_in(turns, whole):
    is_caught = whole % turns[0].divisor == 0
    found = {f"a slip at turn {number}" for number in slipped(turns)}
    if any(turn.missed_wins and turn.is_near_miss for turn in turns):
        found.add("a slip that's a near miss")
    if is_caught and turns[-1].missed_wins:
        found.add("a slip that ends it")
    if len(turns) == 1:
        found.add("a first card that ends it")
    cases = {(len(turns[0].hands["escapist"]), case) for case in found}
    if not slipped(turns):
        cases.add("nobody slipped")
    if any(turn.role == "monitor" and set(turn.fatal) & set(turn.hands["monitor"]) for turn in turns[:-1]):
        cases.add("a catch passed up")
    return cases


def inspect_a_random_match(rng, hand_size, seen):
    """Two pupils play their cards in the order that they're typed, until the sum comes out even."""
    divisor = rng.randint(11, rng.choice([25, 98]))
    whole = opening = rng.choice([number for number in range(divisor, 100) if number % divisor])
    typed = ["".join(rng.choices("0123456789", k=hand_size)) for _ in ROLES]
    for card in "".join(map("".join, zip(*typed))):
        if whole % divisor:
            whole = 10 * whole + int(card)
    players = {role: rng.choice(NAMES) for role in ROLES}
    options = ["--sum", f"{opening}/{divisor}", "--cards", "/".join(typed), "--moves", str(whole)[2:]]
    options += ["--escapist", players["escapist"], "--monitor", players["monitor"]]
    try:
        poster, printed = make_poster(*options)
        hands = {role: sorted(map(int, hand)) for role, hand in zip(ROLES, typed)}
        turns, findings = hold_an_inquest(divisor, whole, hands)
        ending = [*teacher.last_words(divisor, whole, players), "", *findings]
        teacher.check_the_printed_commentary(printed, turns, ending)

        # Marking a poster is slow, so it's kept for those that show something new.
        if not cases_in(turns, whole) <= seen:
            mark_the_poster(poster, turns, divisor, whole, players, findings)
            seen |= cases_in(turns, whole)
    except Exception:
        print("with", options)
        raise
    wins.cache_clear()


def restage_a_tournaments_match(seed, hand_size):
    """Given the featured deal, the same acts play the same match."""
    _, show = make_poster("--seed", seed, "--hand", hand_size, "--deals", 1)
    acts, hands = teacher.read_the_cast(show)
    divisor, whole = re.search(r"^(\d+) \) (\d+)$", show, re.MULTILINE).groups()
    options = ["--sum", f"{whole[:2]}/{divisor}"]
    options += ["--cards", "/".join("".join(map(str, hand)) for hand in hands.values())]
    for role, title in acts.items():
        options += [f"--{role}", title.removeprefix("The ").split()[0]]
    _, printed = make_poster(*options)
    turns, findings = hold_an_inquest(int(divisor), int(whole), hands)
    ending = [*teacher.last_words(int(divisor), int(whole), acts), "", *findings]
    teacher.check_the_printed_commentary(printed, turns, ending)
    assert show.split("MATCH:")[1] in re.sub(r"    Slip!.*\n", "", printed)


rng, seen = random.Random(1), set()
for size in range(3, 9):
    restage_a_tournaments_match(size, size)
    wanted = {case for case in CASES if case[0] == size}
    for count in range(500):
        if count >= 30 and wanted <= seen:
            break
        inspect_a_random_match(rng, size, seen)
assert seen == CASES, f"no poster had {CASES - seen}"
