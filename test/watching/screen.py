"""Finds the things in a film, by their classes and props, and says what's on screen when."""
import functools
import re

from .svg import SVG, Animation, track, value_at, words_of

GARDEN_WIDTH = 180
GARDEN_DEPTH = 280
PEGS = range(6)
WET_COLOUR = "#4a6f9e"


def props(group, name):
    return group.findall(f".//*[@href='#{name}']")


class Screen(Animation):
    def __init__(self, path):
        super().__init__(path)
        self.ground = self.parents[self.root.find(".//*[@href='#house']")]
        self.gardens = range(len(props(self.ground, "house")))
        stage = self.root.find(".//*[@id='stage']/*")
        self.stage_width, self.stage_height = float(stage.get("width")), float(stage.get("height"))

    def is_in_shot(self, element, time, margin=0):
        """Whether it's on the stage, and this far from the top and the sides."""
        x, y = self.where(element, time)
        return margin < x < self.stage_width - margin and margin < y < self.stage_height

    def on_ground(self, element, time):
        return self.where(element, time, self.ground)

    def garden_under(self, element, time):
        return self.on_ground(element, time)[0] // GARDEN_WIDTH

    def figure(self, garden):
        """The drawing of this garden's owner, whose origin is at their feet."""
        return self.parents[self.marked[f"g{garden}-feet"][0]]

    def feet(self, garden, time):
        return self.on_ground(self.marked[f"g{garden}-feet"][0], time)

    def panel(self, garden):
        """This garden's piece of the scoreboard."""
        return self.parents[self.marked[f"g{garden}-score"][0]]

    def clouds(self):
        """Each is a group of puffs, whose origin is its leading edge."""
        return [group for group in self.ground.iter(SVG + "g") if group.get("fill", "").startswith("rgb(")]

    def gardens_with(self, mark, time):
        return [garden for garden in self.gardens if self.visible(f"g{garden}-{mark}", time)]

    def captions(self):
        """Every caption in the film, and its words."""
        return {caption: words_of(caption) for caption in self.marked["caption"]}

    def caption(self, time):
        shown = self.visible("caption", time)
        assert len(shown) <= 1, "one caption is on top of another"
        return words_of(shown[0]) if shown else ""

    @functools.cached_property
    def captions_seen(self):
        """The words of the captions that stay up long enough to be noticed."""
        return {self.caption(step / 200) for step in range(200)}

    def strips(self, mark):
        return [self.parents[use] for use in self.marked[mark][0].iter(SVG + "use")]

    def number(self, mark, time):
        shifts = [re.findall(r"\d+", value_at(strip, "transform", time)) for strip in self.strips(mark)]
        return int("".join(str(int(shift[1]) // 40 % 10) for shift in shifts))

    def ticks(self):
        """A time just after each change of the clock."""
        times = {time for strip in self.strips("clock") for time in track(strip).times}
        return sorted(time + 1e-7 for time in times if time < 1)

    @functools.cached_property
    def first_times(self):
        """When each moment of the match is first shown."""
        times = {}
        for time in self.ticks():
            times.setdefault(self.number("clock", time), time)
        return times

    def item(self, garden, peg, time):
        """Where the item is shown, and whether it's shown as wet."""
        marks = ("line", "arms", "pool", "indoors", "wet")
        shown = [mark for mark in marks for _ in self.visible(f"g{garden}-{peg}-{mark}", time)]
        places = [mark for mark in shown if mark != "wet"]
        is_wet = "wet" in shown
        # Wet washing that has been carried indoors gets no tick.
        assert len(places) == 1 or (is_wet and not places), (garden, peg, shown)
        place = places[0] if places else "indoors"

        # It's drawn in its owner's garden, and looks as wet there as it does on the scoreboard.
        if place != "indoors":
            (drawing,) = self.visible(f"g{garden}-{peg}-{place}", time)
            assert self.garden_under(drawing, time) == garden, (garden, peg, place)
            soaked = drawing.iterfind(f".//*[@fill='{WET_COLOUR}']")
            assert place == "pool" or any(self.shows(each, time) for each in soaked) == is_wet
        return place, is_wet

    def kind(self, garden, peg):
        return next(self.marked[f"g{garden}-{peg}-line"][0].iter(SVG + "use")).get("href")[1:]

    def sheet_ends(self, garden, peg, time, reach):
        """The spots on the ground under a hanging sheet, this far to each side of its middle."""
        x, y = self.on_ground(self.marked[f"g{garden}-{peg}-line"][0], time)
        # It hangs 62 above the ground, on a line that slopes by 13 in 16.
        return [(x + along, y + 62 - along * 13 / 16) for along in (-reach, reach)]
