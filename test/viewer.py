"""Just enough of an SVG viewer to say what a poster shows, and where, at a moment.

A moment is in milliseconds. None stands for a viewer that can't animate.
"""
import re
from collections import namedtuple
from functools import lru_cache

SVG = "{http://www.w3.org/2000/svg}"

# An element that can be seen. x and y are where its origin has been moved to.
Sight = namedtuple("Sight", "element x y is_trembling")


@lru_cache(10_000)
def child(element, path):
    return element.find(SVG + path)


def duration(animation):
    number, unit = re.fullmatch(r"([\d.]+)(ms|s)", animation.get("dur")).groups()
    return float(number) * (1000 if unit == "s" else 1)


@lru_cache(10_000)
def keys(animation):
    """An animation's (moment, numbers), for one that follows the replay."""
    moments = [float(part) * duration(animation) for part in animation.get("keyTimes").split(";")]
    values = [list(map(float, value.split())) for value in animation.get("values").split(";")]
    assert len(moments) == len(values) and moments[0] == 0 and moments == sorted(moments)
    return list(zip(moments, values))


def appearances(element):
    """The moments at which an element is switched on."""
    switch = child(element, "animate[@attributeName='opacity']")
    return [start for start, (opacity,) in keys(switch) if opacity]


def is_hidden(element, moment):
    switch = child(element, "animate[@attributeName='opacity']")
    if switch is None or moment is None:
        return element.get("opacity") == "0"
    assert switch.get("calcMode") == "discrete"
    return [opacity for start, (opacity,) in keys(switch) if start <= moment][-1] == 0


def transform(element, moment):
    """The kind and the numbers of an element's first transform."""
    animation = child(element, "animateTransform[@attributeName='transform'][@keyTimes]")
    if animation is None or moment is None:
        found = re.match(r"(\w+)\((.*?)\)", element.get("transform", "translate(0 0)"))
        return found[1], list(map(float, found[2].split()))
    frames = keys(animation)
    for (start, before), (end, after) in zip(frames, frames[1:]):
        if start <= moment < end:
            share = (moment - start) / (end - start)
            return animation.get("type"), [a + (b - a) * share for a, b in zip(before, after)]
    raise AssertionError("an animation stops before the replay does")


def trembles(element):
    """Whether it rocks visibly both ways, at least twice a second, for ever."""
    shiver = child(element, "animateTransform[@attributeName='transform'][@type='rotate']")
    if shiver is None or shiver.get("repeatCount") != "indefinite" or duration(shiver) > 500:
        return False
    angles = list(map(float, shiver.get("values").split(";")))
    return min(angles) <= -2 and max(angles) >= 2


def look(element, moment, x=0, y=0, is_trembling=False):
    """Yields a Sight for each visible shape or text in an element."""
    if is_hidden(element, moment):
        return
    kind, numbers = transform(element, moment)
    if kind == "scale" and 0 in numbers:
        return
    if kind == "translate":
        x, y = x + numbers[0], y + numbers[1]
    if len(element) == 0:
        yield Sight(element, round(x), round(y), is_trembling)
        return
    is_trembling = is_trembling or trembles(element)
    for part in element:
        yield from look(part, moment, x, y, is_trembling)


def texts(element, moment):
    return [sight for sight in look(element, moment) if sight.element.tag == SVG + "text"]
