"""Checks the stewards' inquiry: the culprit, the witnesses and the verdict."""
import math

from .captions import copied_in, crowd
from .plan import check_plan, is_behind_sheet
from .screen import PEGS, props
from .senses import part_that_sent
from .svg import SVG, corners


def check_ring(screen, culprit):
    """The ring is drawn round the culprit wherever they go, and is in shot for the verdict."""
    (ring,) = screen.marked[f"g{culprit}-ring"]
    times = screen.times_shown(ring)
    for time in times:
        assert screen.garden_under(ring, time) == culprit, "the ring is in someone else's garden"
        assert math.dist(screen.on_ground(ring, time), screen.feet(culprit, time)) < 1
    assert screen.caption(times[-1]).startswith("The verdict")
    assert screen.is_in_shot(ring, times[-1])


def check_slow_motion(screen, culprit, name):
    """While the pundit says to watch the culprit, they're circled, and are seen to set off."""
    ((caption, words),) = ((each, words) for each, words in screen.captions().items() if "Watch this" in words)
    assert words.startswith(f"Watch this, Peg. {name} ")
    times = screen.times_shown(caption)
    assert all(screen.visible(f"g{culprit}-ring", time) for time in times)
    figure = screen.figure(culprit)
    bubbles = props(figure, "alarm") + props(figure, "whistling")
    bubbles = [each for each in bubbles if not screen.shows(each, times[0])]
    assert any(screen.shows(each, time) for each in bubbles for time in times)


def deed(screen, garden, time):
    """What a runner can be seen to be doing."""
    places = [screen.item(garden, peg, time)[0] for peg in PEGS]
    if "arms" in places:
        return "taking the washing in"
    assert "line" in places, "there's nothing left to run for"
    return "heading for the washing"


def sets_off_to_bluff(screen, garden, thaw):
    """Whether they're whistling in the first moment after a freeze."""
    time = next(tick for tick in screen.ticks() if tick > thaw + 1e-5)
    figure = screen.figure(garden)
    return any(screen.shows(tune, time) for tune in props(figure, "whistling"))


def testimony(screen, printout, witness, seen, time, is_bluff):
    """What the caption on a freeze frame should say, given the gardens that its sight lines reach."""
    name, runners = printout.names[witness], [printout.names[garden] for garden in seen]
    clauses = printout.habits[name].split(", ")  # A bluff is printed first.
    rule = clauses[0 if is_bluff else -1].split("when ", 1)[1]
    part = part_that_sent(screen, rule, witness, runners, time)
    deeds = {deed(screen, garden, time) for garden in seen}
    why = f"saw {crowd(runners, part)} {deeds.pop() if len(deeds) == 1 else 'on the move'}"
    if is_bluff:
        ruse = "strolled out with an empty basket"
        why = f"{why}, and {ruse}" if copied_in(part, runners) else ruse
    return f"Freeze it there! {name} {why}."


def check_witnesses(screen, printout, culprit):
    """Sight lines join the heads of those whom the caption names, and lead back to the culprit."""
    plans = {}
    for line in screen.root.iterfind(f".//{SVG}path[@stroke='#ffe600']"):
        plans.setdefault(screen.parents[line], []).append(line)
    assert len(plans) == min(printout.follower_count, 4)

    running = {culprit}
    for plan, lines in plans.items():
        freeze = screen.parents[plan]
        frozen, thawed = screen.span(plan)
        time = (frozen + thawed) / 2
        assert [each for each in screen.ground if screen.shows(each, time)][-1] is freeze, "the plan isn't on top"
        gazes = [corners(line) for line in lines]
        check_plan(screen, plan, culprit, gazes, time)

        spots = [screen.feet(garden, time) for garden in screen.gardens]
        (witness,) = {spots.index(eye) for eye, _ in gazes}
        seen = [spots.index(runner) for _, runner in gazes]
        words = testimony(screen, printout, witness, seen, time, sets_off_to_bluff(screen, witness, thawed))
        assert screen.caption(time) == words, (screen.caption(time), words)
        for runner in seen:
            assert not is_behind_sheet(screen, screen.feet(witness, time), screen.feet(runner, time), time)
        assert witness not in running and running & set(seen)
        running.add(witness)


def check_inquiry(screen, printout):
    """The inquiry circles one neighbour, and gives the verdict on them that was printed."""
    (culprit,) = {garden for time in screen.ticks() for garden in screen.gardens_with("ring", time)}
    name = printout.names[culprit]
    assert printout.verdict.startswith((f"{name} started it", f"{name} went first"))
    assert f"The verdict: {printout.verdict}" in screen.captions_seen
    check_ring(screen, culprit)
    check_slow_motion(screen, culprit, name)
    check_witnesses(screen, printout, culprit)
