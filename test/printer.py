#!/usr/bin/env python3
"""Prints posters from Chromium. The paper has to show just what a viewer that can't animate does."""
import random
import re
from pathlib import Path

from browser import open_tab
from program import make_poster
from reading import SETTLED, scenes
from viewer import duration, keys

LETTER = {}
A4 = {"paperWidth": 8.27, "paperHeight": 11.69}
A3 = {"paperWidth": 11.69, "paperHeight": 16.54}
NO_MARGINS = {f"margin{side}": 0 for side in ("Top", "Right", "Bottom", "Left")}

# Chromium's own header and footer have the time and the file's name, which differ from the still's.
HEADER = {"displayHeaderFooter": True, "headerTemplate": "<p>Class 4</p>", "footerTemplate": "<p class='totalPages'></p>"}

# Both endings, in tournaments and in single matches, with stars and slips, and the least and the most turns.
JOBS = [
    ("--divisor 12", A4),
    ("--seed 1 --deals 1 --hand 4", {**LETTER, "landscape": True}),
    ("--seed 35 --deals 1 --hand 8", {**A3, **NO_MARGINS}),
    ("--sum 50/13 --cards 349/234 --escapist Al --monitor coward --moves 934", {**A4, **HEADER}),
    ("--sum 50/13 --cards 1479/0358 --escapist daredevil --monitor madame", {**A4, "printBackground": True}),
    ("--sum 50/13 --cards 147/035 --escapist Al --monitor madame --moves 7", LETTER),
]


def ink(pdf):
    """All of a one-page PDF but when it was made."""
    assert re.findall(rb"/Count (\d+)", pdf) == [b"1"], "it isn't on one page"
    return re.sub(rb"Date \(.*?\)", b"", pdf)


def print_the_still(tab, **paper):
    """The poster with no animations, and none of its styles for print. test/teacher.py marks that."""
    Path("still.svg").write_bytes(re.sub(rb"<animate[^>]*/>", b"", Path("poster.svg").read_bytes()))
    tab.open("still.svg")
    assert tab.evaluate("document.querySelectorAll('[attributeName]').length") == 0
    tab.call("Emulation.setEmulatedMedia", media="screen")
    still = ink(tab.print(**paper))
    tab.call("Emulation.setEmulatedMedia", media="")
    return still


def print_the_default_poster_as_it_opens(tab):
    make_poster()
    still = print_the_still(tab)
    tab.open("poster.svg")
    assert ink(tab.print()) == still, "the paper doesn't show the finished sum"


def draw_moments(rng, poster):
    """Each stretch between two changes is as likely as another, so a card in flight isn't overlooked."""
    animations = poster.findall(".//*[@keyTimes]")
    changes = sorted({moment for animation in animations for moment, _ in keys(animation)})
    stretches = rng.sample(list(zip(changes, changes[1:])), 6)
    showings = [duration(animations[0]) * rng.choice([0, 1, 100]) for _ in stretches]
    finale = scenes(poster)[-1]
    return [0, finale + 600, finale + SETTLED, *(rng.uniform(*stretch) + late for stretch, late in zip(stretches, showings))]


def print_throughout_the_replay(tab, rng, options, paper):
    poster, _ = make_poster(*options.split())
    still = print_the_still(tab, **paper)
    tab.open("poster.svg")
    for moment in draw_moments(rng, poster):
        tab.stop_at(moment)
        assert ink(tab.print(**paper)) == still, f"{options} doesn't print its finale at {moment:.0f} ms"


def check_that_the_screen_still_plays(tab):
    """Before and after it's printed, the screen has the replay, just as it would with no styles for print."""
    poster, _ = make_poster()
    Path("plain.svg").write_bytes(Path("poster.svg").read_bytes().replace(b"@media print", b"@media not all"))
    for moment in scenes(poster)[::6]:
        tab.open("plain.svg")
        tab.stop_at(moment + 500)
        plain = tab.call("Page.captureScreenshot")
        tab.open("poster.svg")
        tab.stop_at(moment + 500)
        assert tab.call("Page.captureScreenshot") == plain
        tab.print()
        assert tab.call("Page.captureScreenshot") == plain
        tab.stop_at(moment + 5000)
        assert tab.call("Page.captureScreenshot") != plain


def check_that_a_long_foot_line_fits(tab):
    _, printed = make_poster("--seed", -(2**63), "--deals", 1000, "--hand", 3, "--divisor", 19)
    tab.open("poster.svg")
    words, left, right = tab.evaluate("""{
        const line = [...document.querySelectorAll('text')].at(-1), box = line.getBBox();
        [line.textContent, box.x, box.x + box.width]
    }""")
    assert words == printed.splitlines()[1] and words.endswith(" openings moved to suit it)")
    assert 60 <= left and right <= 1140, "it's too near the frame"


rng = random.Random(1)
with open_tab() as tab:
    for options, paper in JOBS:
        print_throughout_the_replay(tab, rng, options, paper)
    print_the_default_poster_as_it_opens(tab)
    check_that_the_screen_still_plays(tab)
    check_that_a_long_foot_line_fits(tab)
