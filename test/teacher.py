#!/usr/bin/env python3
"""Reads posters from the built program as a teacher would, by where the figures are on the page."""
import os
import subprocess
from collections import defaultdict
from xml.etree import ElementTree

SVG = "{http://www.w3.org/2000/svg}"


def make_poster(*options):
    command = [os.environ["PROGRAM"], *map(str, options)]
    printed = subprocess.run(command, check=True, capture_output=True, encoding="utf-8").stdout
    return ElementTree.parse("poster.svg").getroot(), printed


def texts(poster, group):
    """The (x, y, words) of each text in a group."""
    found = poster.find(f".//*[@id='{group}']").iter(SVG + "text")
    return [(int(text.get("x")), int(text.get("y")), text.text) for text in found]


def mark_the_sum(poster):
    """Checks each line of the working and its columns. Returns the divisor and the dividend."""
    figures = [figure for figure in texts(poster, "working") if figure[2].isdigit()]
    divisor = int(min(figures)[2])
    figures.remove(min(figures))
    columns = sorted({x for x, _, _ in figures})
    rows = defaultdict(dict)
    for x, y, digit in figures:
        assert columns.index(x) not in rows[y], "two figures are in one place"
        rows[y][columns.index(x)] = digit

    def read(row):
        """A line's number, and the column that it ends in."""
        return int("".join(row[column] for column in range(min(row), max(row) + 1))), max(row)

    quotient, dividend, *lines = [read(rows[y]) for y in sorted(rows)]
    assert quotient == (dividend[0] // divisor, dividend[1])
    digits = str(dividend[0])
    expected = []
    for column in range(1, len(digits)):
        times, left = divmod(int(digits[: column + 1]), divisor)
        expected.append((times % 10 * divisor, column))
        if column + 1 < len(digits):
            assert left != 0, "the chase went on after he was caught"
            expected.append((10 * left + int(digits[column + 1]), column + 1))
        else:
            expected.append((left, column))
    assert lines == expected, (lines, expected)
    return divisor, dividend[0]


endings = set()
for hand in range(3, 9):
    for seed in range(12):
        poster, printed = make_poster("--seed", seed, "--hand", hand, "--deals", 1 + seed % 3)
        divisor, dividend = mark_the_sum(poster)
        assert f"{dividend} ÷ {divisor} = {dividend // divisor} " in printed
        endings.add(dividend % divisor == 0)
assert endings == {True, False}, "these posters should include a catch and an escape"
