#!/usr/bin/env python3
"""Reads posters from the built program as a teacher would, by where the figures are on the page."""
import os
import re
import subprocess
from collections import defaultdict
from xml.etree import ElementTree

SVG = "{http://www.w3.org/2000/svg}"


def make_poster(*options):
    command = [os.environ["PROGRAM"], *map(str, options)]
    printed = subprocess.run(command, check=True, capture_output=True, encoding="utf-8").stdout
    return ElementTree.parse("poster.svg").getroot(), printed


def group(poster, name):
    return poster.find(f".//*[@id='{name}']")


def switches(element):
    """The (moment, opacity) at which an element appears or vanishes. A moment is from 0 to 1."""
    animation = element.find(SVG + "animate")
    if animation is None:
        return []
    moments = map(float, animation.get("keyTimes").split(";"))
    return list(zip(moments, animation.get("values").split(";")))


def visible_texts(element, moment):
    """The texts that show at a moment. With no moment, what a viewer that can't animate shows."""
    opacity = element.get("opacity")
    for start, value in switches(element):
        if moment is not None and start <= moment:
            opacity = value
    if opacity == "0":
        return []
    if element.tag == SVG + "text":
        return [element]
    return [text for child in element for text in visible_texts(child, moment)]


def words(poster, name, moment):
    return [text.text for text in visible_texts(group(poster, name), moment)]


def mark_the_sum(poster, moment=None):
    """Checks each line of the working and its columns. Returns the divisor and the dividend."""
    texts = visible_texts(group(poster, "working"), moment)
    figures = [(int(t.get("x")), int(t.get("y")), t.text) for t in texts if t.text.isdigit()]
    divisor = int(min(figures)[2])
    figures.remove(min(figures))
    columns = sorted({x for x, _, _ in figures})
    rows = defaultdict(dict)
    for x, y, digit in figures:
        assert columns.index(x) not in rows[y], "two figures are in one place"
        rows[y][columns.index(x)] = digit

    def read(row):
        """A line's number, and the column that it ends in."""
        return int("".join(row[column] for column in range(min(row), max(row) + 1))), max(row)

    quotient, dividend, *lines = [read(rows[y]) for y in sorted(rows)]
    assert quotient == (dividend[0] // divisor, dividend[1])
    digits = str(dividend[0])
    expected = []
    for column in range(1, len(digits)):
        times, left = divmod(int(digits[: column + 1]), divisor)
        expected.append((times % 10 * divisor, column))
        if column + 1 < len(digits):
            assert left != 0, "the chase went on after he was caught"
            expected.append((10 * left + int(digits[column + 1]), column + 1))
        else:
            expected.append((left, column))
    assert lines == expected, (lines, expected)
    return divisor, dividend[0]


def cards(poster, role, moment):
    """The digits that are face up in a hand. Those are printed in ink, and spent ones aren't."""
    texts = visible_texts(group(poster, role), moment)
    return [int(text.text) for text in texts if text.get("class") == "ink"]


def watch_the_replay(poster, hand_size):
    """Stops the replay before each choice, and checks the sum, the spotlight and the hands."""
    divisor, whole = mark_the_sum(poster)
    digits = [int(digit) for digit in str(whole)]
    hands = {role: cards(poster, role, 0) for role in ("escapist", "monitor")}
    assert [len(hand) for hand in hands.values()] == [hand_size, hand_size]
    scenes = [start for scene in group(poster, "spotlight") for start, on in switches(scene) if on == "1"]
    *choices, finale = scenes
    assert len(choices) == len(digits) - 2
    for turn, moment in enumerate(choices):
        dividend = int(str(whole)[: turn + 2])
        assert mark_the_sum(poster, moment) == (divisor, dividend)
        assert words(poster, "chest", moment) == [str(dividend % divisor)]

        fatal = [digit for digit in range(10) if (10 * dividend + digit) % divisor == 0]
        spotlight = words(poster, "spotlight", moment)
        assert [int(word) for word in spotlight if word.isdigit()] == fatal
        for role, hand in hands.items():
            assert cards(poster, role, moment) == hand
            assert words(poster, role, moment).count("FATAL") == sum(card in fatal for card in hand)

        traps = [
            card
            for card in hands["escapist"]
            if turn % 2 == 0 and card not in fatal
            if any((100 * dividend + 10 * card + reply) % divisor == 0 for reply in hands["monitor"])
        ]
        assert words(poster, "escapist", moment).count("TRAP") == len(traps)

        # Once he has landed, the caption calls it a near miss only if he dodged a deadly card.
        deadly = traps + [card for card in hands["escapist"] if card in fatal]
        is_near_miss = turn % 2 == 0 and bool(deadly) and digits[turn + 2] not in deadly
        caption = " ".join(words(poster, "captions", scenes[turn + 1]))
        assert ("Near miss!" in caption) == is_near_miss
        assert f"brings down the {digits[turn + 2]}, and" in caption
        hands["monitor" if turn % 2 else "escapist"].remove(digits[turn + 2])

    assert mark_the_sum(poster, finale) == (divisor, whole)
    assert words(poster, "chest", finale) == [str(whole % divisor)]
    if whole % divisor == 0:
        assert "CAUGHT!" in words(poster, "spotlight", finale)
    else:
        assert "ESCAPED!" in words(poster, "spotlight", finale)
        assert hands == {"escapist": [], "monitor": []}


def compare_the_standings(poster, printed, deal_count):
    """The poster bills what was printed, and each of the 30 matches of a deal has one winner."""
    rows = re.findall(r"^(\d)  (.+?) +(\d+) +(\d+) +(\d+)  (.+)$", printed, re.MULTILINE)
    assert len(rows) == 6 and sum(int(row[2]) for row in rows) == 30 * deal_count
    expected = []
    for place, act, wins, escapes, catches, billing in rows:
        total = "1 win" if wins == "1" else f"{wins} wins"
        expected += [place, act, billing, total, f"{escapes} fleeing, {catches} hunting"]
    assert words(poster, "standings", None) == expected


endings = set()
for hand in range(3, 9):
    for seed in range(12):
        deal_count = 1 + seed % 3
        poster, printed = make_poster("--seed", seed, "--hand", hand, "--deals", deal_count)
        compare_the_standings(poster, printed, deal_count)
        divisor, dividend = mark_the_sum(poster)
        assert f"{dividend} ÷ {divisor} = {dividend // divisor} " in printed
        watch_the_replay(poster, hand)
        endings.add(dividend % divisor == 0)
assert endings == {True, False}, "these posters should include a catch and an escape"
