"""Measures what's on a poster. A box is (left, top, right, bottom), and comes with a name for what's in it."""
import math
import re

from reading import find, gold_stars, group, stage_marks
from viewer import SVG, look, texts, transform

# Boxes around a performer's feet, from src/poster/art.
REACH = {"chest": (-48, -98, 48, 0), "pursuer": (-31, -110, 26, 0)}

# The box around the Monitor's fist that holds the net, before it's tilted.
NET = (-17, -63, 121, 8)

# The box around a figure's baseline, in ems of the widest font in the style.
FIGURE = (-0.35, -0.75, 0.35, 0)


def box_around(sight, points):
    """The box on the page, for points that are measured from a Sight."""
    xs, ys = [sight.x + x for x, _ in points], [sight.y + y for _, y in points]
    return min(xs), min(ys), max(xs), max(ys)


def corners(box):
    return [(x, y) for x in box[0::2] for y in box[1::2]]


def performer_boxes(poster, moment, sights):
    """Each performer's name and box, and the net's."""
    boxes = [(name, box_around(find(poster, name, sights), corners(box))) for name, box in REACH.items()]
    _, (degrees,) = transform(group(poster, "net")[0], moment)
    cos, sin = math.cos(math.radians(degrees)), math.sin(math.radians(degrees))
    tilted = [(x * cos - y * sin, x * sin + y * cos) for x, y in corners(NET)]
    return [*boxes, ("net", box_around(find(poster, "net", sights), tilted))]


def star_boxes(poster, sights):
    outline = list(map(float, re.findall(r"-?[\d.]+", group(poster, "star").get("d"))))
    boxes = []
    for star in gold_stars(sights):
        _, (scale,) = transform(star.element, None)
        points = [(x * scale, y * scale) for x, y in zip(outline[0::2], outline[1::2])]
        boxes.append(("star", box_around(star, points)))
    return boxes


def mark_boxes(poster, sights):
    boxes = []
    for mark in stage_marks(sights):
        (scaled,) = [g for g in poster.iter(SVG + "g") if mark.element in list(g)]
        _, (scale,) = transform(scaled, None)
        x, y, width, height, line = (float(mark.element.get(key)) for key in ("x", "y", "width", "height", "stroke-width"))
        box = (x - line / 2, y - line / 2, x + width + line / 2, y + height + line / 2)
        boxes.append(("mark", box_around(mark, [(across * scale, down * scale) for across, down in corners(box)])))
    return boxes


def figure_boxes(poster, moment):
    boxes = []
    for figure in texts(group(poster, "working"), moment):
        x, y, size = (int(figure.element.get(key)) for key in ("x", "y", "font-size"))
        points = [(x + across * size, y + down * size) for across, down in corners(FIGURE)]
        boxes.append((figure.element.text, box_around(figure, points)))
    return boxes


def hand_boxes(poster, moment):
    """The cards, and the lettering over them as if it were all as wide as a W."""
    boxes = []
    for role in ("escapist", "monitor"):
        for sight in look(group(poster, role), moment):
            if sight.element.get("class", "").startswith("card"):
                x, y, width, height = (int(sight.element.get(key)) for key in ("x", "y", "width", "height"))
                boxes.append(("card", box_around(sight, corners((x, y, x + width, y + height)))))
        name = texts(group(poster, role), moment)[1].element
        x, y, size = (int(name.get(key)) for key in ("x", "y", "font-size"))
        boxes.append(("name", (x, y - size, x + 1.13 * size * len(name.text), y)))
    return boxes


def check_that_they_are_apart(in_front, behind, moment):
    for name, (left, top, right, bottom) in in_front:
        for other, box in behind:
            is_apart = box[2] <= left or box[0] >= right or box[3] <= top or box[1] >= bottom
            assert is_apart, f"{name} covers a {other} at {moment} ms"
