#!/usr/bin/env python3
"""Reads posters from the built program as a teacher would, by where the figures are on the page."""
import os
import re
import subprocess
from collections import defaultdict
from xml.etree import ElementTree

from viewer import appearances, texts

# The posters have to include each of these, or some of the checks would never run.
CASES = {
    "a catch",
    "an escape",
    "no fatal digit",
    "Nobody holds it",
    "The Escapist holds it",
    "The Monitor holds it",
    "They both hold it",
}
seen = set()


def make_poster(*options):
    command = [os.environ["PROGRAM"], *map(str, options)]
    printed = subprocess.run(command, check=True, capture_output=True, encoding="utf-8").stdout
    return ElementTree.parse("poster.svg").getroot(), printed


def group(poster, name):
    return poster.find(f".//*[@id='{name}']")


def visible_texts(element, moment):
    return [sight.element for sight in texts(element, moment)]


def words(poster, name, moment):
    return [text.text for text in visible_texts(group(poster, name), moment)]


def trembling_digits(poster, name, moment):
    sights = texts(group(poster, name), moment)
    return [int(sight.element.text) for sight in sights if sight.is_trembling]


def mark_the_sum(poster, moment=None):
    """Checks each line of the working and its columns. Returns the divisor and the dividend."""
    texts = visible_texts(group(poster, "working"), moment)
    figures = [(int(t.get("x")), int(t.get("y")), t.text) for t in texts if t.text.isdigit()]
    divisor = int(min(figures)[2])
    figures.remove(min(figures))
    columns = sorted({x for x, _, _ in figures})
    rows = defaultdict(dict)
    for x, y, digit in figures:
        assert columns.index(x) not in rows[y], "two figures are in one place"
        rows[y][columns.index(x)] = digit

    def read(row):
        """A line's number, and the column that it ends in."""
        return int("".join(row[column] for column in range(min(row), max(row) + 1))), max(row)

    quotient, dividend, *lines = [read(rows[y]) for y in sorted(rows)]
    assert quotient == (dividend[0] // divisor, dividend[1])
    digits = str(dividend[0])
    expected = []
    for column in range(1, len(digits)):
        times, left = divmod(int(digits[: column + 1]), divisor)
        expected.append((times % 10 * divisor, column))
        if column + 1 < len(digits):
            assert left != 0, "the chase went on after he was caught"
            expected.append((10 * left + int(digits[column + 1]), column + 1))
        else:
            expected.append((left, column))
    assert lines == expected, (lines, expected)
    return divisor, dividend[0]


def cards(poster, role, moment):
    """The digits that are face up in a hand. Those are printed in ink, and spent ones aren't."""
    texts = visible_texts(group(poster, role), moment)
    return [int(text.text) for text in texts if text.get("class") == "ink"]


def holder(digit, hands):
    if digit in hands["escapist"]:
        return "They both hold it" if digit in hands["monitor"] else "The Escapist holds it"
    return "The Monitor holds it" if digit in hands["monitor"] else "Nobody holds it"


def check_the_spotlight(poster, moment, divisor, dividend, fatal, hands):
    lowest = 10 * (dividend % divisor)
    if fatal:
        (digit,) = fatal
        even = lowest + digit
        reason = f"{even} = {even // divisor} × {divisor}"
        expected = ["FATAL DIGIT", str(digit), holder(digit, hands), reason]
    else:
        expected = ["NO FATAL", "DIGIT", f"No multiple of {divisor}", f"from {lowest} to {lowest + 9}"]
    assert words(poster, "spotlight", moment) == expected
    assert trembling_digits(poster, "spotlight", moment) == fatal
    seen.add(holder(fatal[0], hands) if fatal else "no fatal digit")


def watch_the_replay(poster, hand_size):
    """Stops the replay before each choice, and checks the sum, the spotlight and the hands."""
    divisor, whole = mark_the_sum(poster)
    digits = [int(digit) for digit in str(whole)]
    hands = {role: cards(poster, role, 0) for role in ("escapist", "monitor")}
    assert [len(hand) for hand in hands.values()] == [hand_size, hand_size]
    scenes = [start for scene in group(poster, "spotlight") for start in appearances(scene)]
    *choices, finale = scenes
    assert len(choices) == len(digits) - 2
    for turn, moment in enumerate(choices):
        dividend = int(str(whole)[: turn + 2])
        assert mark_the_sum(poster, moment) == (divisor, dividend)
        assert words(poster, "chest", moment) == [str(dividend % divisor)]

        fatal = [digit for digit in range(10) if (10 * dividend + digit) % divisor == 0]
        for instant in (moment, scenes[turn + 1] - 1):
            check_the_spotlight(poster, instant, divisor, dividend, fatal, hands)
        for role, hand in hands.items():
            assert cards(poster, role, moment) == hand
            assert words(poster, role, moment).count("FATAL") == sum(card in fatal for card in hand)
            assert trembling_digits(poster, role, moment) == [card for card in hand if card in fatal]

        traps = [
            card
            for card in hands["escapist"]
            if turn % 2 == 0 and card not in fatal
            if any((100 * dividend + 10 * card + reply) % divisor == 0 for reply in hands["monitor"])
        ]
        assert words(poster, "escapist", moment).count("TRAP") == len(traps)

        # Once he has landed, the caption calls it a near miss only if he dodged a deadly card.
        deadly = traps + [card for card in hands["escapist"] if card in fatal]
        is_near_miss = turn % 2 == 0 and bool(deadly) and digits[turn + 2] not in deadly
        caption = " ".join(words(poster, "captions", scenes[turn + 1]))
        assert ("Near miss!" in caption) == is_near_miss
        assert f"brings down the {digits[turn + 2]}, and" in caption
        hands["monitor" if turn % 2 else "escapist"].remove(digits[turn + 2])

    assert mark_the_sum(poster, finale) == (divisor, whole)
    assert words(poster, "chest", finale) == [str(whole % divisor)]
    if whole % divisor == 0:
        assert "CAUGHT!" in words(poster, "spotlight", finale)
    else:
        assert "ESCAPED!" in words(poster, "spotlight", finale)
        assert hands == {"escapist": [], "monitor": []}


def compare_the_standings(poster, printed, deal_count):
    """The poster bills what was printed, and each of the 30 matches of a deal has one winner."""
    rows = re.findall(r"^(\d)  (.+?) +(\d+) +(\d+) +(\d+)  (.+)$", printed, re.MULTILINE)
    assert len(rows) == 6 and sum(int(row[2]) for row in rows) == 30 * deal_count
    expected = []
    for place, act, wins, escapes, catches, billing in rows:
        total = "1 win" if wins == "1" else f"{wins} wins"
        expected += [place, act, billing, total, f"{escapes} fleeing, {catches} hunting"]
    assert words(poster, "standings", None) == expected


for hand in range(3, 9):
    for seed in range(12):
        deal_count = 1 + seed % 3
        poster, printed = make_poster("--seed", seed, "--hand", hand, "--deals", deal_count)
        compare_the_standings(poster, printed, deal_count)
        divisor, dividend = mark_the_sum(poster)
        assert f"{dividend} ÷ {divisor} = {dividend // divisor} " in printed
        watch_the_replay(poster, hand)
        seen.add("an escape" if dividend % divisor else "a catch")
assert seen == CASES, f"no poster had {CASES - seen}"
