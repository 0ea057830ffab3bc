#!/usr/bin/env python3
"""Holds its own inquest on single matches, and marks their reports and posters."""
import random
import re

from model import ROLES, SingleMatch
from poster_checks import check_the_slips_and_inquest, mark_the_poster
from program import make_poster, naming
from report_checks import check_the_printed_commentary, read_the_cast

NAMES = ["Tom & Zoë", "<Ben> 'B' \"9\"", "W" * 24, "The Class"]

# The posters have to include each of these. With one card left, nobody can slip.
CASES = {"nobody slipped", "a catch passed up"}
for size in range(3, 9):
    CASES |= {(size, f"a slip at turn {number}") for number in range(1, 2 * size - 1)}
    CASES |= {(size, case) for case in ("a slip that's a near miss", "a slip that ends it", "a first card that ends it")}


def cases_in(match):
    turns = match.turns
    found = {f"a slip at turn {number}" for number in match.slips}
    if any(turn.number in match.slips for turn in match.near_misses):
        found.add("a slip that's a near miss")
    if match.remainder == 0 and len(turns) in match.slips:
        found.add("a slip that ends it")
    if len(turns) == 1:
        found.add("a first card that ends it")
    cases = {(match.hand_size, case) for case in found}
    if not match.slips:
        cases.add("nobody slipped")
    if any(turn.role == "monitor" and set(turn.fatal) & set(turn.hands["monitor"]) for turn in turns[:-1]):
        cases.add("a catch passed up")
    return cases


def draw_a_match(rng, hand_size):
    """Two pupils play their cards in the order that they're typed, until the sum comes out even.

    Returns the options and the match.
    """
    divisor = rng.randint(11, rng.choice([25, 98]))
    dividend = opening = rng.choice([number for number in range(divisor, 100) if number % divisor])
    typed = ["".join(rng.choices("0123456789", k=hand_size)) for _ in ROLES]
    for card in "".join(map("".join, zip(*typed))):
        if dividend % divisor:
            dividend = 10 * dividend + int(card)
    players = {role: rng.choice(NAMES) for role in ROLES}
    options = ["--sum", f"{opening}/{divisor}", "--cards", "/".join(typed), "--moves", str(dividend)[2:]]
    options += ["--escapist", players["escapist"], "--monitor", players["monitor"]]
    hands = {role: sorted(map(int, hand)) for role, hand in zip(ROLES, typed)}
    return options, SingleMatch(divisor, dividend, hands, players)


def inspect_a_random_match(rng, hand_size, seen):
    """Returns its cases. Marking a poster is slow, so that's kept for a case that hasn't been seen."""
    options, match = draw_a_match(rng, hand_size)
    cases = cases_in(match)
    with naming(options):
        poster, printed = make_poster(*options)
        check_the_printed_commentary(printed, match)
        if not cases <= seen:
            mark_the_poster(poster, match)
            check_the_slips_and_inquest(poster, match)
    return cases


def restage_a_tournaments_match(seed, hand_size):
    """Given the featured deal, the same acts play the same match."""
    _, show = make_poster("--seed", seed, "--hand", hand_size, "--deals", 1)
    acts, hands = read_the_cast(show)
    divisor, dividend = re.search(r"^(\d+) \) (\d+)$", show, re.MULTILINE).groups()
    options = ["--sum", f"{dividend[:2]}/{divisor}"]
    options += ["--cards", "/".join("".join(map(str, hand)) for hand in hands.values())]
    for role, title in acts.items():
        options += [f"--{role}", title.removeprefix("The ").split()[0]]
    _, printed = make_poster(*options)
    check_the_printed_commentary(printed, SingleMatch(int(divisor), int(dividend), hands, acts))
    assert show.split("MATCH:")[1] in re.sub(r"    Slip!.*\n", "", printed)


def main():
    rng, seen = random.Random(1), set()
    for hand_size in range(3, 9):
        restage_a_tournaments_match(hand_size, hand_size)
        wanted = {case for case in CASES if case[0] == hand_size}
        for count in range(500):
            if count >= 30 and wanted <= seen:
                break
            seen |= inspect_a_random_match(rng, hand_size, seen)
    assert seen == CASES, f"no poster had {CASES - seen}"


if __name__ == "__main__":
    main()
