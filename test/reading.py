"""Finds the parts of a poster, and reads what they show at a moment. A moment is as in viewer.py."""
from collections import namedtuple

from viewer import appearances, texts

# By this many milliseconds into the finale, everyone has stopped moving.
SETTLED = 2000

# A star grows from nothing as he lands, and is whole this many milliseconds later.
STAR_GROWN = 500

# Where a rope's ends are on the page.
Rope = namedtuple("Rope", "left right y")


def group(poster, name):
    return poster.find(f".//*[@id='{name}']")


def find(poster, name, sights):
    """The first Sight of the group with this id, which says where it has been moved to."""
    parts = set(group(poster, name).iter())
    return next(sight for sight in sights if sight.element in parts)


def scenes(poster):
    """When each turn starts, and last when the finale does."""
    return [start for scene in group(poster, "spotlight") for start in appearances(scene)]


def visible_texts(element, moment):
    return [sight.element for sight in texts(element, moment)]


def words(poster, name, moment):
    return [text.text for text in visible_texts(group(poster, name), moment)]


def trembling_digits(poster, name, moment):
    sights = texts(group(poster, name), moment)
    return [int(sight.element.text) for sight in sights if sight.is_trembling]


def cards(poster, role, moment):
    """The digits that are face up in a hand. Those are printed in ink, and spent ones aren't."""
    texts = visible_texts(group(poster, role), moment)
    return [int(text.text) for text in texts if text.get("class") == "ink"]


def tagged_cards(poster, role, moment, tag):
    sights = texts(group(poster, role), moment)
    card_at = {sight.x: int(sight.element.text) for sight in sights if sight.element.get("class") == "ink"}
    return [card_at[sight.x] for sight in sights if sight.element.text == tag]


def ropes_among(sights):
    ropes = [sight for sight in sights if sight.element.get("class") == "rope"]
    return [Rope(rope.x, rope.x + int(rope.element.get("d").split("H")[1]), rope.y) for rope in ropes]


def gold_stars(sights):
    return [s for s in sights if (s.element.get("href"), s.element.get("class")) == ("#star", "gold")]


def stage_marks(sights):
    """The marks on the stage. The legend's is below it."""
    return [sight for sight in sights if sight.element.get("class") == "red slip" and sight.y < 1350]
