"""Checks that whatever is blamed in the sky can be seen."""
import math

from .screen import GARDEN_DEPTH, props


def check_clouds(screen, names):
    """While a cloud is blamed, the sky is in shot, and a cloud is seen over whoever blamed it."""
    clouds = screen.clouds()

    def is_seen_over(puff, garden, time):
        x, y = screen.on_ground(puff, time)
        return abs(x + float(puff.get("cx")) - screen.feet(garden, time)[0]) < float(puff.get("r"))

    for caption, words in screen.captions().items():
        if "that cloud" not in words:
            continue
        times = screen.times_shown(caption)
        for time in times:
            left, top = screen.where(screen.ground, time)
            assert (left, top) == (0, screen.stage_height - GARDEN_DEPTH), "the sky is out of shot"
        if words.startswith("Watch this"):
            (garden,) = (at for at, name in enumerate(names) if f"Peg. {name} didn't" in words)
            assert any(is_seen_over(puff, garden, time) for time in times for cloud in clouds for puff in cloud)


def check_pigeon(screen, names):
    """If the inquiry blames a pigeon, it and the culprit are in shot as its offering starts to fall.
    Returns the culprit's garden, if it does."""
    blame = "Watch this, Peg. {} mistook a pigeon's offering for rain."
    gardens = {blame.format(name): garden for garden, name in enumerate(names)}
    for caption, words in screen.captions().items():
        garden = gardens.get(words)
        if garden is None:
            continue
        time, _ = screen.span(caption)
        feet = screen.marked[f"g{garden}-feet"][0]
        offerings = screen.ground.iterfind(".//*[@href='#drop'][@fill='#fff']")
        (offering,) = (each for each in offerings if screen.shows(each, time) and screen.garden_under(each, time) == garden)
        start = screen.on_ground(offering, time)
        birds = props(screen.ground, "pigeon")
        (bird,) = (each for each in birds if math.dist(screen.on_ground(each, time), start) < 10)
        for drawing in (bird, offering, feet):
            assert screen.shows(drawing, time)
            assert screen.is_in_shot(drawing, time, margin=21), "the pigeon or the culprit is out of shot"
        return garden
