"""Checks an inquiry's view from above, and who can see whom past the sheets."""
import math

from .screen import GARDEN_DEPTH, GARDEN_WIDTH, PEGS, WET_COLOUR, props
from .svg import corners


def are_apart(line, one, other):
    (x, y), (far_x, far_y) = line
    sides = [(far_x - x) * (spot[1] - y) - (far_y - y) * (spot[0] - x) for spot in (one, other)]
    return sides[0] * sides[1] < 0


def cross(one, other):
    return are_apart(one, *other) and are_apart(other, *one)


def is_inside(spot, outline):
    middle = [sum(each) / len(outline) for each in zip(*outline)]
    edges = zip(outline, outline[1:] + outline[:1])
    return are_apart(outline[::2], *outline[1::2]) and not any(are_apart(edge, spot, middle) for edge in edges)


def is_behind_sheet(screen, eye, other, time):
    """Whether the way from one pair of feet to another passes under a sheet that's on screen."""
    for garden in screen.gardens:
        for peg in PEGS:
            if screen.kind(garden, peg) == "sheet" and screen.visible(f"g{garden}-{peg}-line", time):
                # Its very ends are left out, since its middle is rounded.
                ends = screen.sheet_ends(garden, peg, time, reach=19)
                if cross(ends, (eye, other)):
                    return True
    return False


def check_plan(screen, plan, culprit, gazes, time):
    """The overhead plan has everything where the picture had it, and its sight lines go through gaps."""
    sheets, heads = [], []
    for garden in screen.gardens:
        (person,) = screen.visible(f"plan-g{garden}", time)
        heads.append(screen.where(person, time, plan))
        assert heads[-1] == screen.feet(garden, time)
        assert bool(props(person, "ring")) == (garden == culprit)
        for peg in PEGS:
            place, is_wet = screen.item(garden, peg, time)
            drawn = {each: screen.visible(f"plan-g{garden}-{peg}-{each}", time) for each in ("line", "arms", "pool")}
            assert all(len(drawings) == (each == place) for each, drawings in drawn.items())
            assert all((each.get("fill") == WET_COLOUR) == is_wet for each in drawn.get(place, []))
            if place == "line" and screen.kind(garden, peg) == "sheet":
                ends = corners(drawn[place][0][0])[0:3:2]
                pegged = screen.sheet_ends(garden, peg, time, reach=22)
                assert all(math.dist(*pair) < 2 for pair in zip(ends, pegged))
                sheets.append(ends)

    def is_blocked(gaze):
        return any(cross(sheet, gaze) for sheet in sheets)

    for gaze in gazes:
        assert not is_blocked(gaze), "a sight line is drawn through a sheet"
        for end in gaze:
            assert screen.is_in_shot(screen.visible(f"plan-g{heads.index(end)}", time)[0], time)

    # The lawn is shaded just where a sheet hides it. These spots are on no shadow's edge.
    shadows = [corners(path) for path in screen.visible("plan-shade", time)[0]]
    for x in range(0, len(screen.gardens) * GARDEN_WIDTH, 70):
        for y in range(0, GARDEN_DEPTH, 45):
            spot = (x + math.pi, y + math.e)
            assert any(is_inside(spot, shadow) for shadow in shadows) == is_blocked((gazes[0][0], spot))
