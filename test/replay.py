#!/usr/bin/env python3
"""Watches the saved SVG as a viewer would, scores the match from what's on screen, and compares
that with what the command printed. It works out where things are drawn too, since a label can be
right on a drawing that's in the wrong place. It shares no code with the program."""
import math
import os
import random
import re
import subprocess
import unicodedata

from watching.printout import Printout
from watching.scoring import check_full_time, check_result, check_scoreboard
from watching.screen import GARDEN_DEPTH, GARDEN_WIDTH, PEGS, WET_COLOUR, Screen, props
from watching.svg import SVG, corners, texts_in

# Helvetica's letters, in thousandths of their size, in whichever of regular and bold is wider.
LETTERS_BY_WIDTH = {
    280: " ',./\\Iijl|", 333: "!()-:;[]`ft", 389: "*r{}", 500: '"z', 556: "0123456789#$_Jaceksvxy",
    584: "+<=>^~", 611: "?FLTZbdghnopqu", 667: "EPSVXY", 722: "&ABCDHKNRU", 778: "GOQw", 833: "M",
    889: "%m", 944: "W", 1015: "@",
}
LETTER_WIDTHS = {letter: width for width, letters in LETTERS_BY_WIDTH.items() for letter in letters}


def check_ring(screen, culprit):
    """The ring is drawn round the culprit wherever they go, and is in shot for the verdict."""
    (ring,) = screen.marked[f"g{culprit}-ring"]
    times = screen.times_shown(ring)
    for time in times:
        assert screen.garden_under(ring, time) == culprit, "the ring is in someone else's garden"
        assert math.dist(screen.on_ground(ring, time), screen.feet(culprit, time)) < 1
    assert screen.caption(times[-1]).startswith("The verdict")
    assert screen.is_in_shot(ring, times[-1])


def check_slow_motion(screen, culprit, name):
    """While the pundit says to watch the culprit, they're circled, and are seen to set off."""
    ((caption, words),) = ((each, words) for each, words in screen.captions().items() if "Watch this" in words)
    assert words.startswith(f"Watch this, Peg. {name} ")
    times = screen.times_shown(caption)
    assert all(screen.visible(f"g{culprit}-ring", time) for time in times)
    figure = screen.figure(culprit)
    bubbles = props(figure, "alarm") + props(figure, "whistling")
    bubbles = [each for each in bubbles if not screen.shows(each, times[0])]
    assert any(screen.shows(each, time) for each in bubbles for time in times)


def check_clouds(screen, names):
    """While a cloud is blamed, the sky is in shot, and a cloud is seen over whoever blamed it."""
    clouds = [group for group in screen.ground.iter(SVG + "g") if group.get("fill", "").startswith("rgb(")]

    def is_seen_over(puff, garden, time):
        x, y = screen.on_ground(puff, time)
        return abs(x + float(puff.get("cx")) - screen.feet(garden, time)[0]) < float(puff.get("r"))

    for caption, words in screen.captions().items():
        if "that cloud" not in words:
            continue
        times = screen.times_shown(caption)
        for time in times:
            left, top = screen.where(screen.ground, time)
            assert (left, top) == (0, screen.stage_height - GARDEN_DEPTH), "the sky is out of shot"
        if words.startswith("Watch this"):
            (garden,) = (at for at, name in enumerate(names) if f"Peg. {name} didn't" in words)
            assert any(is_seen_over(puff, garden, time) for time in times for cloud in clouds for puff in cloud)


def check_pigeon(screen, names):
    """If the inquiry blames a pigeon, it and the culprit are in shot as its offering starts to fall.
    Returns the culprit's garden, if it does."""
    blame = "Watch this, Peg. {} mistook a pigeon's offering for rain."
    gardens = {blame.format(name): garden for garden, name in enumerate(names)}
    for caption, words in screen.captions().items():
        garden = gardens.get(words)
        if garden is None:
            continue
        time, _ = screen.span(caption)
        feet = screen.marked[f"g{garden}-feet"][0]
        offerings = screen.ground.iterfind(".//*[@href='#drop'][@fill='#fff']")
        (offering,) = (each for each in offerings if screen.shows(each, time) and screen.garden_under(each, time) == garden)
        start = screen.on_ground(offering, time)
        birds = props(screen.ground, "pigeon")
        (bird,) = (each for each in birds if math.dist(screen.on_ground(each, time), start) < 10)
        for part in (bird, offering, feet):
            assert screen.shows(part, time)
            assert screen.is_in_shot(part, time, margin=21), "the pigeon or the culprit is out of shot"
        return garden


def check_leaders(screen, names):
    """Whoever is named first in a caption about the lead has the crown as it appears. Returns how
    many such captions there are."""
    calls = [each for each, words in screen.captions().items() if re.search("lead|in front", words)]
    for caption in calls:
        appears, _ = screen.span(caption)
        words = screen.caption(appears)
        crowned = [names[garden] for garden in screen.gardens_with("leads", appears)]
        named = re.search("|".join(re.escape(name) for name in sorted(names, key=len, reverse=True)), words)
        assert crowned == [named[0]], (words, crowned)
    return len(calls)


def is_behind_sheet(screen, eye, other, time):
    """Whether the way from one pair of feet to another passes under a sheet that's on screen."""
    for garden in screen.gardens:
        for peg in PEGS:
            if screen.kind(garden, peg) == "sheet" and screen.visible(f"g{garden}-{peg}-line", time):
                # Its very ends are left out, since its middle is rounded.
                ends = screen.sheet_ends(garden, peg, time, reach=19)
                if are_apart(ends, eye, other) and are_apart((eye, other), *ends):
                    return True
    return False


def are_apart(line, one, other):
    (x, y), (far_x, far_y) = line
    sides = [(far_x - x) * (spot[1] - y) - (far_y - y) * (spot[0] - x) for spot in (one, other)]
    return sides[0] * sides[1] < 0


def deed(screen, garden, time):
    """What a runner can be seen to be doing."""
    places = [screen.item(garden, peg, time)[0] for peg in PEGS]
    if "arms" in places:
        return "taking the washing in"
    assert "line" in places, "there's nothing left to run for"
    return "heading for the washing"


def sets_off_to_bluff(screen, garden, thaw):
    """Whether they're whistling in the first moment after a freeze."""
    time = next(tick for tick in screen.ticks() if tick > thaw + 1e-5)
    figure = screen.figure(garden)
    return any(screen.shows(tune, time) for tune in props(figure, "whistling"))


def is_inside(spot, outline):
    middle = [sum(each) / len(outline) for each in zip(*outline)]
    edges = zip(outline, outline[1:] + outline[:1])
    return are_apart(outline[::2], *outline[1::2]) and not any(are_apart(edge, spot, middle) for edge in edges)


def check_plan(screen, plan, garden_count, culprit, gazes, time):
    """The overhead plan has everything where the picture had it, and its sight lines go through gaps."""
    sheets, heads = [], []
    for garden in range(garden_count):
        (person,) = screen.visible(f"plan-g{garden}", time)
        heads.append(screen.where(person, time, plan))
        assert heads[-1] == screen.feet(garden, time)
        assert (person.find(".//*[@href='#ring']") is not None) == (garden == culprit)
        for peg in PEGS:
            place, is_wet = screen.item(garden, peg, time)
            drawn = {each: screen.visible(f"plan-g{garden}-{peg}-{each}", time) for each in ("line", "arms", "pool")}
            assert all(len(drawings) == (each == place) for each, drawings in drawn.items())
            assert all((each.get("fill") == WET_COLOUR) == is_wet for each in drawn.get(place, []))
            if place == "line" and screen.kind(garden, peg) == "sheet":
                ends = corners(drawn[place][0][0])[0:3:2]
                pegged = screen.sheet_ends(garden, peg, time, reach=22)
                assert all(math.dist(*pair) < 2 for pair in zip(ends, pegged))
                sheets.append(ends)

    def is_blocked(gaze):
        return any(are_apart(sheet, *gaze) and are_apart(gaze, *sheet) for sheet in sheets)

    for gaze in gazes:
        assert not is_blocked(gaze), "a sight line is drawn through a sheet"
        for end in gaze:
            assert screen.is_in_shot(screen.visible(f"plan-g{heads.index(end)}", time)[0], time)

    # The lawn is shaded just where a sheet hides it. These spots are on no shadow's edge.
    shadows = [corners(path) for path in screen.visible("plan-shade", time)[0]]
    for x in range(0, garden_count * GARDEN_WIDTH, 70):
        for y in range(0, GARDEN_DEPTH, 45):
            spot = (x + math.pi, y + math.e)
            assert any(is_inside(spot, shadow) for shadow in shadows) == is_blocked((gazes[0][0], spot))


def copied_in(rule, runners):
    return [name for name in runners if f"{name} runs" in re.split(" and | or ", rule)]


def crowd(runners, rule):
    """What a caption calls the runners whom someone with this rule followed."""
    if len(runners) < 3:
        return " and ".join(runners)
    copied = copied_in(rule, runners)
    if not copied:
        return f"{len(runners)} neighbours"
    others = len(runners) - len(copied)
    *first, last = copied + [f"{others} other{'s' * (others > 1)}"] * (others > 0)
    return f"{', '.join(first)} and {last}"


def check_witnesses(screen, printout, culprit):
    """Sight lines join the heads of those whom the caption names, and lead back to the culprit."""
    names, plans = printout.names, {}
    for line in screen.root.iterfind(f".//{SVG}path[@stroke='#ffe600']"):
        plans.setdefault(screen.parents[line], []).append(line)
    assert len(plans) == min(printout.follower_count, 4)

    running = {culprit}
    for plan, lines in plans.items():
        freeze = screen.parents[plan]
        frozen, thawed = screen.span(plan)
        time = (frozen + thawed) / 2
        assert [each for each in screen.ground if screen.shows(each, time)][-1] is freeze, "the plan isn't on top"
        gazes = [corners(line) for line in lines]
        check_plan(screen, plan, len(names), culprit, gazes, time)

        spots = [screen.feet(garden, time) for garden in range(len(names))]
        (witness,) = {spots.index(eye) for eye, _ in gazes}
        seen = [spots.index(runner) for _, runner in gazes]
        runners = [names[each] for each in seen]
        is_bluff = sets_off_to_bluff(screen, witness, thawed)
        rule = printout.habits[names[witness]].split(", ")[0 if is_bluff else -1].split("when ", 1)[1]
        deeds = {deed(screen, runner, time) for runner in seen}
        why = f"saw {crowd(runners, rule)} {deeds.pop() if len(deeds) == 1 else 'on the move'}"
        if is_bluff:
            why = f"{why}, and " * bool(copied_in(rule, runners)) + "strolled out with an empty basket"
        assert screen.caption(time) == f"Freeze it there! {names[witness]} {why}.", (screen.caption(time), why)
        for runner in seen:
            assert not is_behind_sheet(screen, screen.feet(witness, time), screen.feet(runner, time), time)
        assert witness not in running and running & set(seen)
        running.add(witness)


def check_legible(lines, whole, room, top, bottom):
    """These lines can be read, stay in their room, and say it all or else end in an ellipsis."""
    is_one_line = [line.text for line in lines] == [whole]
    columns = sum(2 if unicodedata.east_asian_width(each) == "W" else 1 for each in whole)
    assert is_one_line or columns * 0.9 * 8 > room, "there's room for all of it on one line"
    for line in lines:
        size, baseline = float(line.get("font-size")), float(line.get("y"))
        assert size >= 8, (size, whole)
        ems = sum(LETTER_WIDTHS.get(each, 1000) for each in line.text if not unicodedata.combining(each)) / 1000
        # Text that's left on one line is sized by an average letter, and the widest are an eighth more.
        assert ems * size <= room * (1.13 if is_one_line else 1), (line.text, room)
        assert top <= baseline - size * 0.75, (line.text, top)
        top = baseline + size * 0.22
    assert top <= bottom, (whole, bottom)

    shown, wanted = "".join("".join(line.text for line in lines).split()), "".join(whole.split())
    if shown != wanted:
        assert shown.endswith("…") and len(shown) > 1 and wanted.startswith(shown[:-1]), (shown, whole)
        assert not unicodedata.combining(wanted[len(shown) - 1]), "a letter has lost its accent"


def check_lettering(screen, printout):
    """The scoreboard and the league table have the names, habits and counts that were printed."""
    for garden, name in enumerate(printout.names):
        (heading,) = screen.marked[f"g{garden}-name"]
        check_legible(list(heading), name, 160, 4, 28)
        habit = [text for text in texts_in(screen.parents[heading]) if text not in list(heading)]
        check_legible(habit, printout.habits[name], 172, 28, 48)

    standings = screen.visible("standing", 0.999)
    assert len(standings) == len(printout.league)
    for standing, row in zip(standings, printout.league):
        edge = float(standing.find(SVG + "rect").get("height")) / 2
        who, why, cells = (texts_in(group) for group in standing[-3:])
        assert [text.text for text in who[:1] + cells] == [row.position] + row.counts
        check_legible(who[1:], row.name, 150 if row.name == printout.favourite else 180, -edge, edge)
        check_legible(why, row.habit, 290, -edge, edge)


def check_stars(screen, printout):
    """One star marks them on the terrace, one on the scoreboard and one in the league."""
    stars = screen.root.findall(f".//{SVG}use[@href='#star']")
    if printout.favourite is None:
        assert not stars
        return
    followed = printout.names.index(printout.favourite)

    def stars_in(group):
        return [star for star in stars if group in screen.lineage(star)]

    panels = [screen.panel(garden) for garden in screen.gardens]
    assert [len(stars_in(panel)) for panel in panels] == [garden == followed for garden in range(len(panels))]
    rows = [row for row in screen.marked["standing"] for _ in stars_in(row)]
    assert [row.findall(f".//{SVG}text")[1].text for row in rows] == [printout.favourite]

    for plan in screen.marked.get("plan", []):
        (star,) = stars_in(plan)
        assert star in plan.find(f"*[@class='plan-g{followed}']").iter()
        painted = list(plan.iter())
        assert not any(re.match(r"plan-g\d+-", each.get("class", "")) for each in painted[: painted.index(star)])

    # On the terrace, it's painted before any washing is, and goes wherever they do.
    painted = list(screen.ground.iter())
    first_washing = next(at for at, each in enumerate(painted) if re.match(r"g\d+-\d-", each.get("class", "")))
    on_plans = [star for plan in screen.marked.get("plan", []) for star in stars_in(plan)]
    on_terrace = [star for star in stars_in(screen.ground) if star not in on_plans]
    assert all(painted.index(star) < first_washing for star in on_terrace)
    mugs = [each for each in painted if each.get("href") == "#mug" and screen.garden_under(each, 0) == followed]
    for time in screen.ticks():
        (star,) = (each for each in on_terrace if screen.shows(each, time))
        assert screen.garden_under(star, time) == followed
        is_indoors = any(screen.shows(mug, time) for mug in mugs)
        if not is_indoors:
            assert math.dist(screen.on_ground(star, time), screen.feet(followed, time)) < 4


def check_form(screen, printout, score):
    """The filmed match's row of the form, and the captions about it, say what's on screen."""
    name, row = printout.favourite, printout.form[printout.match_number - 1]
    garden, totals = printout.names.index(name), score.totals()
    mine, lost = totals[garden], score.lost[garden]
    place = "=" * (totals.count(mine) > 1) + str(1 + sum(total > mine for total in totals))
    kept, rain, pool = (f"{count:,}" for count in (mine, lost["rain"], lost["pool"]))
    assert [row.garden, row.place, row.points, row.rain, row.pool] == [str(garden + 1), place, kept, rain, pool]
    assert f"{name} kept {kept} points, and lost {rain} to the rain and {pool} to the pool." in screen.captions_seen

    figure = screen.figure(garden)
    alarms = props(figure, "alarm")
    alarmed = [time for time in screen.ticks() if any(screen.shows(each, time) for each in alarms)]
    if not alarmed:
        assert [row.ran, row.because, row.saw] == ["-", "never", "-"]
        assert any(caption.startswith(f"{name} never ran") for caption in screen.captions_seen)
        return

    assert row.ran == str(screen.number("clock", alarmed[0]) / 10)
    (why,) = {screen.caption(time) for time in alarmed if ", and ran at " in screen.caption(time)}
    assert why.startswith(f"{name} ") and why.endswith(f", and ran at {row.ran} on '{row.because}'.")
    saw = [] if row.saw == "-" else row.saw.split(", ")
    assert why.startswith(f"{name} saw ") == bool(saw)
    assert crowd(saw, row.because) in why


def check_inquiry(screen, printout):
    """The inquiry circles one neighbour, and gives the verdict on them that was printed."""
    (culprit,) = {garden for time in screen.ticks() for garden in screen.gardens_with("ring", time)}
    name = printout.names[culprit]
    assert printout.verdict.startswith((f"{name} started it", f"{name} went first"))
    assert f"The verdict: {printout.verdict}" in screen.captions_seen
    check_ring(screen, culprit)
    check_slow_motion(screen, culprit, name)
    check_witnesses(screen, printout, culprit)


def film(*arguments):
    """The film that the command saves, and what it prints."""
    command = [os.environ["PROGRAM"], "-o", "cup.svg", *arguments]
    printed = subprocess.run(command, check=True, capture_output=True, encoding="utf-8").stdout
    printout = Printout(printed)
    assert printout.heading == ("REPLAY" if "--watch" in arguments else "HIGHLIGHT")
    assert (printout.favourite is not None) == ("--follow" in arguments)
    return Screen("cup.svg"), printout


def check(*arguments):
    """Makes every check of one film, and returns it with its printout."""
    screen, printout = film(*arguments)
    score = check_scoreboard(screen)
    check_result(screen, printout, score)
    check_full_time(screen, printout, score)
    check_leaders(screen, printout.names)
    check_inquiry(screen, printout)
    check_clouds(screen, printout.names)
    check_pigeon(screen, printout.names)
    check_lettering(screen, printout)
    check_stars(screen, printout)
    if printout.favourite:
        check_form(screen, printout, score)
    return screen, printout


for seed in range(1, 9):
    check("--seed", str(seed))
check("--storms", "1", "-e", "<Zoë> & 'Co': run carefully when drops 3", "-e", "Rip: run when seconds 999")
check("--seed", "2", "--storms", "1", "-e", "Len: bluff when runners 1, run when clouds 9")
check("--storms", "1", *(f"--enter=Twin {n}: run when runners {1 + n % 3}" for n in range(33)))

# Any match can be watched, however dull.
for number in range(2, 8):
    _, printout = check("--storms", "1", "--watch", str(number), "--follow", "sly sid")
    assert (printout.match_number, printout.match_count) == (number, 7)
_, printout = check("--storms", "1", "--watch", "1")
assert printout.lead_changes == 0
screen, _ = check("--seed", "5", "--storms", "2", "--watch", "13", "--follow", "Auntie Pru")
assert "Full time, and it's a dead heat!" in screen.captions_seen
screen, _ = check("--seed", "275", "--storms", "17", "--watch", "116", "--follow", "The Major")
assert "Full time, and it's a washout!" in screen.captions_seen

# A followed neighbour is marked in the highlight too, and whether or not they ever run.
check("--storms", "2", "-e", "Gran: run when clouds 7 and runners 1 or drops 1", "--follow", "gran")
check("--storms", "1", "-e", "<Rip>: bluff when seconds 3, run when drops 14", "--follow", "<rip>", "--watch", "worst")

# Someone who copies by name is filmed following that neighbour: on a bluff, in a crowd, or never.
for rule in ("bluff when mrs nimbus runs, run when clouds 7", "run when SLY SID runs", "run when Dot runs and runners 3"):
    screen, _ = check("--storms", "1", "-e", f"Len: {rule}", "--follow", "Len", "--watch", "1")
    assert any(words.startswith("Freeze it there! Len saw ") for words in screen.captions().values())
check("-e", "Gran: run when Bald Derek runs and runners 1", "--follow", "Gran", "--watch", "81")
check("--storms", "1", "-e", "Vi: run when <len> runs", "-e", "<Len>: run when Vi runs", "--follow", "Vi")

# Names and habits of any length can be read, in any letters, however tight the league's rows are.
check("--storms", "1", "-e", "Gran: bluff when seconds 4, run carefully when clouds 7 and runners 1 or Bald Derek runs and clouds 6 or drops 3")
draw = random.Random(1)
for entry_count in [1, 2, 3, 4, 5, 17] * 10:
    entrants = {}
    for number in range(entry_count):
        alphabet = draw.choice(["dbg", "W@", "il", "eat", "<&'", "Щж", "洗濯", ["e\u0301", "n"]])
        words = ["".join(draw.choices(alphabet, k=draw.choice([3, 3, 7, 12, 45]))) for _ in range(draw.randint(1, 6))]
        triggers = ["drops 2", "clouds 7", "seconds 100", "Dot runs", *(f"{name} runs" for name in entrants)]
        rule = "".join(draw.choice([" and ", " or "]) + draw.choice(triggers) for _ in range(draw.choice([0, 2, 3, 6, 30])))
        entrants[" ".join(words) + str(number)] = "run when drops 1" + rule
    followed = draw.choice(list(entrants))
    screen, printout = film("--storms", "1", "--follow", followed, *(f"--enter={name}: {habit}" for name, habit in entrants.items()))
    check_lettering(screen, printout)
    assert printout.favourite == followed

# It takes many films to meet a lead that's gone before there's room for its caption.
lead_calls = 0
for seed in range(1, 201):
    screen, printout = film("--seed", str(seed), "--storms", "4")
    lead_calls += check_leaders(screen, printout.names)
assert lead_calls > 200, "the pundits have gone quiet about the lead"

# A pigeon that gets the blame is in shot.
screen, printout = film("--seed", "41")
assert check_pigeon(screen, printout.names) == printout.names.index("Bald Derek")

# So it is in any garden, and when it hits a bluffer who's out for a stroll. Few inquiries blame one.
fooled = set()
for seed in range(1, 401):
    screen, printout = film("--seed", str(seed), "--storms", "1", "-e", "Len: bluff when seconds 2, run when drops 1")
    fooled.add(check_pigeon(screen, printout.names))
assert len(fooled - {None}) >= 7
