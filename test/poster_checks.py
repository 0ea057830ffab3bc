"""Checks a whole poster against the model of its match, from the first turn to the finale."""
import math
import re

from model import ROLES
from reading import SETTLED, STAR_GROWN, cards, find, group, scenes, visible_texts, words
from scene_checks import check_that_no_figure_is_covered, check_that_no_star_is_covered, check_the_hands
from scene_checks import check_the_marks, check_the_ropes_and_stars, check_the_spotlight, mark_the_sum
from viewer import SVG, appearances, duration, look, texts

# A still viewer, such as librsvg, draws these elements and ignores the animations.
PLAIN_ELEMENTS = set("svg title desc style defs clipPath pattern g use rect circle ellipse path text".split())
ANIMATIONS = {"animate", "animateTransform"}


def mark_the_poster(poster, match):
    """Checks what every poster has, whether it's a tournament's or a single match's."""
    check_that_a_still_viewer_can_draw_it(poster)
    check_the_title(poster)
    check_the_billing(poster, match.players)
    check_the_reel(poster)
    watch_the_replay(poster, match)
    watch_the_cards_fly(poster, match.turns)
    watch_the_finale(poster, match)


def check_the_slips_and_inquest(poster, match):
    """Checks what only a single match's poster has."""
    assert words(poster, "inquest", None) == match.findings() and group(poster, "standings") is None
    starts = scenes(poster)
    for done, start in enumerate(starts):
        check_the_marks(poster, start + STAR_GROWN, [number for number in match.slips if number <= done])
    for moment in (None, *(starts[-1] + later for later in range(200, SETTLED + 1, 200))):
        check_the_marks(poster, moment, list(match.slips))
    for turn, end in zip(match.turns, starts[1:]):
        assert words(poster, "captions", end - 500) == match.caption(turn)


def check_that_a_still_viewer_can_draw_it(poster):
    unknown = {element.tag.removeprefix(SVG) for element in poster.iter()} - PLAIN_ELEMENTS - ANIMATIONS
    assert not unknown, f"a still viewer may leave out {unknown}"


def check_the_title(poster):
    """Its words may be repeated, as their own shadows."""
    lettering = "".join(text.text for text in visible_texts(poster, None))
    assert re.match("THE GREAT(REMAINDER)+ESCAPE", lettering), lettering[:30]


def check_the_billing(poster, players):
    headline = f"★ Tonight! {players['escapist']} flees {players['monitor']} ★"
    for moment in (0, None):
        assert headline in [text.text for text in visible_texts(poster, moment)]
        for role, title in ROLES.items():
            assert words(poster, role, moment)[:2] == [title.upper(), players[role]]


def check_the_reel(poster):
    """All parts of the replay repeat together, or its second showing would be a wrong sum."""
    animations = poster.findall(".//*[@keyTimes]")
    (length,) = {duration(animation) for animation in animations}
    assert length > scenes(poster)[-1] + SETTLED
    assert {animation.get("repeatCount") for animation in animations} == {"indefinite"}


def watch_the_replay(poster, match):
    """Stops the replay before each choice, and again once he has landed."""
    turns, starts = match.turns, scenes(poster)
    assert len(starts) == len(turns) + 1
    assert words(poster, "captions", 0) == [
        "They take turns to bring down a digit. If the sum comes out even, he's caught!",
        "A trap is a card that would make one of the Monitor's digits fatal.",
    ]
    for turn, start, end in zip(turns, starts, starts[1:]):
        assert mark_the_sum(poster, start) == (turn.divisor, turn.dividend)
        assert words(poster, "chest", start) == [str(turn.dividend % turn.divisor)]
        check_the_hands(poster, start, turn)
        check_the_spotlight(poster, start, turn)
        check_the_spotlight(poster, end - 1, turn)
        assert words(poster, "captions", end) == match.caption(turn)
    for done, start in enumerate(starts):
        check_the_ropes_and_stars(poster, start + STAR_GROWN, turns[:done])
    check_the_ropes_and_stars(poster, None, turns)

    # A caption appears as each digit comes down, while both performers are still where they were.
    captioned = [start for caption in group(poster, "captions") for start in appearances(caption)]
    for moment in [*captioned, *starts, None]:
        check_that_no_figure_is_covered(poster, moment)


def watch_the_cards_fly(poster, turns):
    """Each card flies from its hand to the end of the dividend, where its digit then appears."""
    working = group(poster, "working")
    falls = working.findall(f"*/*/{SVG}animateTransform[@type='translate']/../..")
    assert len(falls) == len(turns)
    for turn, fall in zip(turns, falls):
        (moment,) = appearances(fall)
        figure = visible_texts(fall, moment)[0]
        hand = texts(group(poster, turn.role), moment - 1)
        card = min(hand, key=lambda sight: sight.y + int(sight.element.get("y")))
        assert card.element.text == figure.text == str(turn.card)
        assert abs(card.x - int(figure.get("x"))) <= 2 and 0 < int(figure.get("y")) - card.y <= 20


def watch_the_finale(poster, match):
    start = scenes(poster)[-1]
    left = match.remainder
    cry = "ESCAPED!" if left else "CAUGHT!"
    for moment in (start, start + SETTLED, None):
        assert mark_the_sum(poster, moment) == (match.divisor, match.dividend)
        assert words(poster, "chest", moment) == [str(left)]
        assert words(poster, "spotlight", moment) == [cry, "remainder", str(left)]
    for moment in (start + SETTLED, None, *range(math.ceil(start), int(start + SETTLED), 200)):
        check_that_no_star_is_covered(poster, moment)
    for moment in (start + SETTLED, None):
        assert words(poster, "captions", moment) == match.last_words()
        everything = [text.text for text in visible_texts(poster, moment)]
        assert f"deadly cards dodged: {match.dodged}" in everything
        assert ("DOOR" in everything) == (left == 0), "the fire door opens only for an escape"
        acrobat, monitor = (find(poster, name, look(poster, moment)) for name in ("chest", "pursuer"))
        is_netted = acrobat.y == monitor.y and 90 < acrobat.x - monitor.x < 120
        assert is_netted == (left == 0), "the Monitor reaches him only for a catch"
        assert {role: cards(poster, role, moment) for role in ROLES} == match.turns[-1].hands_after()
    assert poster.findtext(SVG + "desc") == " ".join(match.last_words()) + "."
