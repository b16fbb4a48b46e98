"""Works out from the screen what a witness had to go on, and so which `or` part of their rule sent
them."""
import re

from .screen import props
from .svg import SVG

FALLING_COLOURS = ("#2ea8ff", "#fff")  # a warning drop's, and a pigeon's offering's


def darkness_over(screen, x, moment):
    """A cloud counts as overhead once it's less than a moment away."""
    for cloud in screen.clouds():
        before, front = (round(screen.on_ground(cloud, screen.first_times[each])[0]) for each in (moment - 1, moment))
        next_front = 2 * front - before
        length = int(screen.parents[cloud].find(f".//{SVG}rect").get("width"))  # of its shadow
        if next_front - length <= x < next_front:
            grey = int(re.search(r"\d+", cloud.get("fill"))[0])
            return (275 - grey) // 24
    return 0


def drops_felt(screen, garden, moment):
    """A drop lands in the last moment that it's shown."""
    drops = [drop for drop in props(screen.ground, "drop") if drop.get("fill") in FALLING_COLOURS]
    landings = [
        max(each for each, time in screen.first_times.items() if screen.shows(drop, time))
        for drop in drops
        if screen.garden_under(drop, 0) == garden
    ]
    return sum(landing <= moment for landing in landings)


def part_that_sent(screen, rule, witness, runners, looked):
    """The first `or` part that holds with the runners whom they followed. Others may have been in
    sight too, but an earlier part that didn't hold with those can't hold without them."""
    moment = screen.number("clock", looked) + 1
    senses = {
        "clouds": darkness_over(screen, screen.feet(witness, looked)[0], moment),
        "drops": drops_felt(screen, witness, moment),
        "runners": len(runners),
        "seconds": moment // 10,
    }

    def fires(trigger):
        subject, level = trigger.rsplit(" ", 1)
        return subject in runners if level == "runs" else senses[subject] >= int(level)

    holding = [part for part in rule.split(" or ") if all(fires(trigger) for trigger in part.split(" and "))]
    assert holding, ("nothing on screen sent the witness", rule, senses, runners)
    return holding[0]
