"""Reads an animated SVG by the format's own rules. A time is a fraction of the whole animation."""
import bisect
import functools
import math
import re
import xml.etree.ElementTree as ET
from typing import NamedTuple

SVG = "{http://www.w3.org/2000/svg}"


class Track(NamedTuple):
    attribute: str
    times: list
    values: list


@functools.cache
def track(group):
    """The animation that follows the match for this group, if it has one."""
    for child in group:
        if child.get("keyTimes"):
            times = [float(time) for time in child.get("keyTimes").split(";")]
            values = child.get("values").split(";")
            assert len(times) == len(values) and times == sorted(times)
            assert times[0] == 0 and times[-1] <= 1
            assert child.get("calcMode") == "discrete" or times[-1] == 1
            return Track(child.get("attributeName"), times, values)


def value_at(group, attribute, time):
    if not track(group) or track(group).attribute != attribute:
        return group.get(attribute, "")
    _, times, values = track(group)
    return values[bisect.bisect_right(times, time) - 1]


def transforms_at(group, time):
    """The group's transforms as (name, numbers), part of the way between two keys if it glides."""
    if not track(group) or track(group).attribute != "transform":
        listed = re.findall(r"(\w+)\((.*?)\)", group.get("transform", ""))
        return [(name, [float(each) for each in numbers.split()]) for name, numbers in listed]
    _, times, values = track(group)
    motion = group.find(SVG + "animateTransform")
    at = bisect.bisect_right(times, time) - 1
    numbers = [float(each) for each in values[at].split()]
    if motion.get("calcMode") == "linear":
        part = (time - times[at]) / (times[at + 1] - times[at])
        numbers = [a + (float(b) - a) * part for a, b in zip(numbers, values[at + 1].split())]
    return [(motion.get("type"), numbers)]


def transformed(x, y, name, numbers):
    if name == "translate":
        return x + numbers[0], y + numbers[1]
    if name == "scale":
        return x * numbers[0], y * numbers[-1]
    angle = math.radians(numbers[0])
    if name == "skewY":
        return x, y + x * math.tan(angle)
    assert name == "rotate"
    return x * math.cos(angle) - y * math.sin(angle), x * math.sin(angle) + y * math.cos(angle)


def words_of(element):
    return "".join(element.itertext())


def texts_in(group):
    return list(group.iter(SVG + "text"))


def corners(path):
    numbers = [int(each) for each in re.findall(r"-?\d+", path.get("d"))]
    return list(zip(numbers[::2], numbers[1::2]))


class Animation:
    def __init__(self, path):
        self.root = ET.parse(path).getroot()
        self.parents = {child: parent for parent in self.root.iter() for child in parent}
        self.marked = {}
        for element in self.root.iter():
            self.marked.setdefault(element.get("class"), []).append(element)
        ids = {element.get("id") for element in self.root.iter()}
        assert all(use.get("href")[1:] in ids for use in self.root.iter(SVG + "use"))

    def lineage(self, element):
        while element is not None:
            yield element
            element = self.parents.get(element)

    def shows(self, element, time):
        return all(value_at(each, "display", time) != "none" for each in self.lineage(element))

    def visible(self, mark, time):
        return [element for element in self.marked.get(mark, []) if self.shows(element, time)]

    def where(self, element, time, within=None):
        """Where the element's origin is drawn, on the screen or within a group."""
        x, y = 0, 0
        for group in self.lineage(element):
            if group is within:
                break
            for name, numbers in reversed(transforms_at(group, time)):
                x, y = transformed(x, y, name, numbers)
        return x, y

    def times_shown(self, element):
        return [step / 1000 for step in range(1000) if self.shows(element, step / 1000)]

    def span(self, element):
        """When something that's shown once, after the start, appears and goes."""
        _, appears, goes = track(self.parents[element]).times
        return appears, goes
