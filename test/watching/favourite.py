"""Checks what the film and the form say about the neighbour whom --follow names."""
import math
import re

from .captions import crowd
from .screen import props
from .svg import texts_in


def check_stars(screen, printout):
    """One star marks them on the terrace, one on the scoreboard and one in the league."""
    stars = props(screen.root, "star")
    if printout.favourite is None:
        assert not stars
        return
    starred = printout.names.index(printout.favourite)

    def stars_in(group):
        return [star for star in stars if group in screen.lineage(star)]

    assert all(len(stars_in(screen.panel(garden))) == (garden == starred) for garden in screen.gardens)
    rows = [row for row in screen.marked["standing"] for _ in stars_in(row)]
    assert [texts_in(row)[1].text for row in rows] == [printout.favourite]

    for plan in screen.marked.get("plan", []):
        (star,) = stars_in(plan)
        assert star in plan.find(f"*[@class='plan-g{starred}']").iter()
        painted = list(plan.iter())
        assert not any(re.match(r"plan-g\d+-", each.get("class", "")) for each in painted[: painted.index(star)])

    # On the terrace, it's painted before any washing is, and goes wherever they do.
    painted = list(screen.ground.iter())
    first_washing = next(at for at, each in enumerate(painted) if re.match(r"g\d+-\d-", each.get("class", "")))
    on_plans = [star for plan in screen.marked.get("plan", []) for star in stars_in(plan)]
    on_terrace = [star for star in stars_in(screen.ground) if star not in on_plans]
    assert all(painted.index(star) < first_washing for star in on_terrace)
    mugs = [each for each in painted if each.get("href") == "#mug" and screen.garden_under(each, 0) == starred]
    for time in screen.ticks():
        (star,) = (each for each in on_terrace if screen.shows(each, time))
        assert screen.garden_under(star, time) == starred
        is_indoors = any(screen.shows(mug, time) for mug in mugs)
        if not is_indoors:
            assert math.dist(screen.on_ground(star, time), screen.feet(starred, time)) < 4


def check_form(screen, printout, score):
    """The filmed match's row of the form, and the captions about it, say what's on screen."""
    name, row = printout.favourite, printout.form[printout.match_number - 1]
    garden, totals = printout.names.index(name), score.totals()
    mine, lost = totals[garden], score.lost[garden]
    place = "=" * (totals.count(mine) > 1) + str(1 + sum(total > mine for total in totals))
    kept, rain, pool = (f"{count:,}" for count in (mine, lost["rain"], lost["pool"]))
    assert [row.garden, row.place, row.points, row.rain, row.pool] == [str(garden + 1), place, kept, rain, pool]
    assert f"{name} kept {kept} points, and lost {rain} to the rain and {pool} to the pool." in screen.captions_seen

    figure = screen.figure(garden)
    alarms = props(figure, "alarm")
    alarmed = [time for time in screen.ticks() if any(screen.shows(each, time) for each in alarms)]
    if not alarmed:
        assert [row.ran, row.because, row.saw] == ["-", "never", "-"]
        assert any(caption.startswith(f"{name} never ran") for caption in screen.captions_seen)
        return

    assert row.ran == str(screen.number("clock", alarmed[0]) / 10)
    (why,) = {screen.caption(time) for time in alarmed if ", and ran at " in screen.caption(time)}
    assert why.startswith(f"{name} ") and why.endswith(f", and ran at {row.ran} on '{row.because}'.")
    saw = [] if row.saw == "-" else row.saw.split(", ")
    assert why.startswith(f"{name} saw ") == bool(saw)
    assert crowd(saw, row.because) in why
