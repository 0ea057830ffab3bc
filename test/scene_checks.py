"""Checks one part of a poster's stage, stopped at one moment."""
from collections import defaultdict

from boxes import check_that_they_are_apart, figure_boxes, hand_boxes, mark_boxes, performer_boxes, star_boxes
from reading import cards, find, gold_stars, group, ropes_among, scenes, tagged_cards, trembling_digits
from reading import visible_texts, words
from viewer import SVG, look


def mark_the_sum(poster, moment=None):
    """Checks each line of the working and its columns. Returns the divisor and the dividend."""
    texts = visible_texts(group(poster, "working"), moment)
    figures = [(int(t.get("x")), int(t.get("y")), t.text) for t in texts if t.text.isdigit()]
    divisor = int(min(figures)[2])
    figures.remove(min(figures))
    columns = sorted({x for x, _, _ in figures})
    rows = defaultdict(dict)
    for x, y, digit in figures:
        assert columns.index(x) not in rows[y], "two figures are in one place"
        rows[y][columns.index(x)] = digit

    def read(row):
        """A line's number, and the column that it ends in."""
        return int("".join(row[column] for column in range(min(row), max(row) + 1))), max(row)

    quotient, dividend, *lines = [read(rows[y]) for y in sorted(rows)]
    assert quotient == (dividend[0] // divisor, dividend[1])
    digits = str(dividend[0])
    expected = []
    for column in range(1, len(digits)):
        times, left = divmod(int(digits[: column + 1]), divisor)
        expected.append((times % 10 * divisor, column))
        if column + 1 < len(digits):
            assert left != 0, "the chase went on after he was caught"
            expected.append((10 * left + int(digits[column + 1]), column + 1))
        else:
            expected.append((left, column))
    assert lines == expected, (lines, expected)
    return divisor, dividend[0]


def check_the_spotlight(poster, moment, turn):
    divisor = turn.divisor
    lowest = 10 * (turn.dividend % divisor)
    if turn.fatal:
        even = lowest + turn.fatal[0]
        reason = f"{even} = {even // divisor} × {divisor}"
        expected = ["FATAL DIGIT", str(turn.fatal[0]), turn.holder(), reason]
    else:
        expected = ["NO FATAL", "DIGIT", f"No multiple of {divisor}", f"from {lowest} to {lowest + 9}"]
    assert words(poster, "spotlight", moment) == expected
    assert trembling_digits(poster, "spotlight", moment) == turn.fatal


def check_the_hands(poster, moment, turn):
    for role, hand in turn.hands.items():
        fatal = [card for card in hand if card in turn.fatal]
        assert cards(poster, role, moment) == hand
        arrows = [s for s in look(group(poster, role), moment) if s.element.tag == SVG + "path"]
        assert len(arrows) == (role == turn.role), "the arrow points at the wrong player"
        assert trembling_digits(poster, role, moment) == fatal
        assert tagged_cards(poster, role, moment, "FATAL") == fatal
        assert tagged_cards(poster, role, moment, "TRAP") == (turn.traps if role == "escapist" else [])


def check_the_ropes_and_stars(poster, moment, turns):
    """Each turn so far has a rope, and each near miss a star on that rope and one in the tally."""
    sights = list(look(poster, moment))
    ropes = ropes_among(sights)
    assert len(ropes) == len(turns) + 1
    assert all(upper.left <= lower.left and upper.y < lower.y for upper, lower in zip(ropes, ropes[1:]))

    def rope_under(sight):
        for step, rope in enumerate(ropes):
            if sight.y == rope.y and rope.left <= sight.x <= rope.right:
                return step
        return None

    misses = [turn.number for turn in turns if turn.is_near_miss]
    stars = gold_stars(sights)
    assert [step for step in map(rope_under, stars) if step is not None] == misses
    tally = [star for star in stars if rope_under(star) is None]
    (label,) = [sight.element for sight in sights if sight.element.text == "NEAR MISSES"]
    assert len({star.x for star in tally}) == len(tally) == len(misses)
    assert all(0 < star.y - int(label.get("y")) < 50 for star in tally)

    # In the last frame he may have left by the fire door.
    if moment is not None:
        assert rope_under(find(poster, "chest", sights)) == len(turns)
        if moment < scenes(poster)[-1]:
            behind = rope_under(find(poster, "pursuer", sights))
            assert behind in (len(turns) - 1, len(turns) - 2) or (behind is None and len(turns) < 2)
        assert sum(sight.element.text == "PHEW!" for sight in sights) == misses.count(len(turns))


def check_the_marks(poster, moment, slipped):
    """Each of the turns with these numbers has a mark on its rope, and nothing else is in that place."""
    sights = list(look(poster, moment))
    ropes = ropes_among(sights)
    marks = mark_boxes(poster, sights)
    assert len(marks) == len(slipped)
    for (_, (left, top, right, bottom)), number in zip(marks, slipped):
        rope = ropes[number]
        assert rope.left <= left and right <= rope.right
        assert [other for other in ropes if top <= other.y <= bottom] == [rope]
    others = figure_boxes(poster, moment) + star_boxes(poster, sights)
    others += performer_boxes(poster, moment, sights) + hand_boxes(poster, moment)
    check_that_they_are_apart(others, marks, moment)


def check_that_no_figure_is_covered(poster, moment):
    """No performer, net or star is in front of the working."""
    sights = list(look(poster, moment))
    in_front = performer_boxes(poster, moment, sights) + star_boxes(poster, sights)
    check_that_they_are_apart(in_front, figure_boxes(poster, moment), moment)


def check_that_no_star_is_covered(poster, moment):
    """Each star is wholly clear of both performers and the net."""
    sights = list(look(poster, moment))
    check_that_they_are_apart(performer_boxes(poster, moment, sights), star_boxes(poster, sights), moment)
