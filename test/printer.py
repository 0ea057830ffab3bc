#!/usr/bin/env python3
"""Prints posters from Chromium. The paper has to show just what a viewer that can't animate does."""
import re
from pathlib import Path

from browser import open_tab
from teacher import make_poster


def ink(pdf):
    """All of a one-page PDF but when it was made."""
    assert re.findall(rb"/Count (\d+)", pdf) == [b"1"], "it isn't on one page"
    return re.sub(rb"Date \(.*?\)", b"", pdf)


def print_the_still(tab, **paper):
    """The poster with no animations, and none of its styles for print. test/teacher.py marks that."""
    Path("still.svg").write_bytes(re.sub(rb"<animate[^>]*/>", b"", Path("poster.svg").read_bytes()))
    tab.open("still.svg")
    assert tab.evaluate("document.querySelectorAll('[attributeName]').length") == 0
    tab.call("Emulation.setEmulatedMedia", media="screen")
    still = ink(tab.print(**paper))
    tab.call("Emulation.setEmulatedMedia", media="")
    return still


def print_the_default_poster_as_it_opens(tab):
    make_poster()
    still = print_the_still(tab)
    tab.open("poster.svg")
    assert ink(tab.print()) == still, "the paper doesn't show the finished sum"


with open_tab() as tab:
    print_the_default_poster_as_it_opens(tab)
