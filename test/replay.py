#!/usr/bin/env python3
"""Watches the saved SVG as a viewer would, scores the match from what's on screen, and compares
that with what the command printed. It shares no code with the program."""
import bisect
import functools
import os
import re
import subprocess
import xml.etree.ElementTree as ET

SVG = "{http://www.w3.org/2000/svg}"
RATES = {"sheet": 3, "shirt": 2, "pants": 1, "sock": 1}


@functools.cache
def track(group):
    """The animation that follows the match for this group, as (attribute, times, values)."""
    for child in group:
        if child.get("keyTimes"):
            times = [float(time) for time in child.get("keyTimes").split(";")]
            values = child.get("values").split(";")
            assert len(times) == len(values) and times == sorted(times)
            assert times[0] == 0 and times[-1] <= 1
            assert child.get("calcMode") == "discrete" or times[-1] == 1
            return child.get("attributeName"), times, values


def value_at(group, attribute, time):
    if not track(group) or track(group)[0] != attribute:
        return group.get(attribute, "")
    _, times, values = track(group)
    return values[bisect.bisect_right(times, time) - 1]


class Screen:
    def __init__(self, path):
        self.root = ET.parse(path).getroot()
        self.parents = {child: parent for parent in self.root.iter() for child in parent}
        self.marked = {}
        for element in self.root.iter():
            self.marked.setdefault(element.get("class"), []).append(element)
        ids = {element.get("id") for element in self.root.iter()}
        assert all(use.get("href")[1:] in ids for use in self.root.iter(SVG + "use"))

    def lineage(self, element):
        while element is not None:
            yield element
            element = self.parents.get(element)

    def visible(self, mark, time):
        return [
            element
            for element in self.marked.get(mark, [])
            if all(value_at(each, "display", time) != "none" for each in self.lineage(element))
        ]

    def strips(self, mark):
        return [self.parents[use] for use in self.marked[mark][0].iter(SVG + "use")]

    def number(self, mark, time):
        shifts = [re.findall(r"\d+", value_at(strip, "transform", time)) for strip in self.strips(mark)]
        return int("".join(str(int(shift[1]) // 40 % 10) for shift in shifts))

    def ticks(self):
        """A time just after each change of the clock."""
        times = {time for strip in self.strips("clock") for time in track(strip)[1]}
        return sorted(time + 1e-7 for time in times if time < 1)

    def item(self, garden, peg, time):
        """Where the item is shown, and whether it's shown as wet."""
        marks = ("line", "arms", "pool", "indoors", "wet")
        shown = [mark for mark in marks for _ in self.visible(f"g{garden}-{peg}-{mark}", time)]
        places = [mark for mark in shown if mark != "wet"]
        is_wet = "wet" in shown
        # Wet washing that has been carried indoors gets no tick.
        assert len(places) == 1 or (is_wet and not places), (garden, peg, shown)
        return (places[0] if places else "indoors"), is_wet

    def kind(self, garden, peg):
        return next(self.marked[f"g{garden}-{peg}-line"][0].iter(SVG + "use")).get("href")[1:]


def table(text):
    return [re.split(r"  +", line.strip()) for line in text.splitlines()[1:]]


def check(*arguments):
    command = [os.environ["PROGRAM"], "-o", "cup.svg", *arguments]
    printed = subprocess.run(command, check=True, capture_output=True, encoding="utf-8").stdout
    sections = printed.split("\n\n")
    league, rows = table(sections[1]), table(sections[3])
    screen = Screen("cup.svg")
    gardens, pegs = range(len(rows)), range(6)

    points = [[0 for _ in pegs] for _ in gardens]
    seen, leaders, circled = [], [], set()
    for time in screen.ticks():
        moment = screen.number("clock", time)
        items = [[screen.item(garden, peg, time) for peg in pegs] for garden in gardens]
        scores = [screen.number(f"g{garden}-score", time) for garden in gardens]
        circled |= {garden for garden in gardens if screen.visible(f"g{garden}-ring", time)}
        if moment < len(seen):
            assert seen[moment] == (items, scores), f"moment {moment} differs when it's shown again"
            continue
        assert moment == len(seen), f"moment {len(seen)} was skipped"
        seen.append((items, scores))

        for garden in gardens:
            for peg, (place, is_wet) in enumerate(items[garden]):
                if is_wet:
                    points[garden][peg] = 0
                elif place == "line" and moment > 0:
                    points[garden][peg] += RATES[screen.kind(garden, peg)]
        assert scores == [sum(each) for each in points], f"the scoreboard is wrong at {moment}"

        ahead = [garden for garden in gardens if scores[garden] == max(scores)]
        crowned = [garden for garden in gardens if screen.visible(f"g{garden}-leads", time)]
        assert crowned == (ahead if len(ahead) == 1 else [])
        if crowned and crowned != leaders[-1:]:
            leaders += crowned
        assert screen.number("changes", time) == len(leaders[1:])

    for garden in gardens:
        washing = []
        for peg, (place, is_wet) in enumerate(seen[-1][0][garden]):
            assert is_wet or place == "indoors", "the replay ends with washing still to play for"
            fate = "pool" if place == "pool" else "rain" if is_wet else points[garden][peg]
            washing.append(f"{screen.kind(garden, peg)} {fate}")
        name = "".join(screen.marked[f"g{garden}-name"][0].itertext())
        assert rows[garden] == [str(garden + 1), name, str(sum(points[garden])), ", ".join(washing)]
    assert f"with {len(leaders) - 1} lead change" in printed
    (culprit,) = circled
    assert re.search(f"INQUIRY: {re.escape(rows[culprit][1])} (started it|went first)", printed)

    standings = [[text.text for text in row.iter(SVG + "text")] for row in screen.visible("standing", 0.999)]
    assert [row[:2] + row[3:] + row[2:3] for row in standings] == league


for seed in range(1, 9):
    check("--seed", str(seed))
check("--storms", "1", "-e", "<Zoë> & 'Co': run carefully when drops 3", "-e", "Rip: run when seconds 999")
check("--storms", "1", *(f"--enter=Twin {n}: run when runners {1 + n % 3}" for n in range(33)))
