#!/usr/bin/env python3
"""Watches the saved SVG as a viewer would, scores the match from what's on screen, and compares
that with what the command printed. It works out where things are drawn too, since a label can be
right on a drawing that's in the wrong place. It shares no code with the program."""
import math
import os
import random
import re
import subprocess
import unicodedata

from watching.screen import GARDEN_DEPTH, GARDEN_WIDTH, PEGS, WET_COLOUR, Screen, props
from watching.svg import SVG, corners, texts_in

RATES = {"sheet": 3, "shirt": 2, "pants": 1, "sock": 1}

# Helvetica's letters, in thousandths of their size, in whichever of regular and bold is wider.
LETTERS_BY_WIDTH = {
    280: " ',./\\Iijl|", 333: "!()-:;[]`ft", 389: "*r{}", 500: '"z', 556: "0123456789#$_Jaceksvxy",
    584: "+<=>^~", 611: "?FLTZbdghnopqu", 667: "EPSVXY", 722: "&ABCDHKNRU", 778: "GOQw", 833: "M",
    889: "%m", 944: "W", 1015: "@",
}
LETTER_WIDTHS = {letter: width for width, letters in LETTERS_BY_WIDTH.items() for letter in letters}


def table(text):
    return [re.split(r"  +", line.strip()) for line in text.splitlines()[1:]]


def check_ring(screen, culprit):
    """The ring is drawn round the culprit wherever they go, and is in shot for the verdict."""
    (ring,) = screen.marked[f"g{culprit}-ring"]
    times = screen.times_shown(ring)
    for time in times:
        assert screen.garden_under(ring, time) == culprit, "the ring is in someone else's garden"
        assert math.dist(screen.on_ground(ring, time), screen.feet(culprit, time)) < 1
    assert screen.caption(times[-1]).startswith("The verdict")
    assert screen.is_in_shot(ring, times[-1])


def check_slow_motion(screen, culprit, name):
    """While the pundit says to watch the culprit, they're circled, and are seen to set off."""
    ((caption, words),) = ((each, words) for each, words in screen.captions().items() if "Watch this" in words)
    assert words.startswith(f"Watch this, Peg. {name} ")
    times = screen.times_shown(caption)
    assert all(screen.visible(f"g{culprit}-ring", time) for time in times)
    figure = screen.figure(culprit)
    bubbles = props(figure, "alarm") + props(figure, "whistling")
    bubbles = [each for each in bubbles if not screen.shows(each, times[0])]
    assert any(screen.shows(each, time) for each in bubbles for time in times)


def check_clouds(screen, names):
    """While a cloud is blamed, the sky is in shot, and a cloud is seen over whoever blamed it."""
    clouds = [group for group in screen.ground.iter(SVG + "g") if group.get("fill", "").startswith("rgb(")]

    def is_seen_over(puff, garden, time):
        x, y = screen.on_ground(puff, time)
        return abs(x + float(puff.get("cx")) - screen.feet(garden, time)[0]) < float(puff.get("r"))

    for caption, words in screen.captions().items():
        if "that cloud" not in words:
            continue
        times = screen.times_shown(caption)
        for time in times:
            left, top = screen.where(screen.ground, time)
            assert (left, top) == (0, screen.stage_height - GARDEN_DEPTH), "the sky is out of shot"
        if words.startswith("Watch this"):
            (garden,) = (at for at, name in enumerate(names) if f"Peg. {name} didn't" in words)
            assert any(is_seen_over(puff, garden, time) for time in times for cloud in clouds for puff in cloud)


def check_pigeon(screen, names):
    """If the inquiry blames a pigeon, it and the culprit are in shot as its offering starts to fall.
    Returns the culprit's garden, if it does."""
    blame = "Watch this, Peg. {} mistook a pigeon's offering for rain."
    gardens = {blame.format(name): garden for garden, name in enumerate(names)}
    for caption, words in screen.captions().items():
        garden = gardens.get(words)
        if garden is None:
            continue
        time, _ = screen.span(caption)
        feet = screen.marked[f"g{garden}-feet"][0]
        offerings = screen.ground.iterfind(".//*[@href='#drop'][@fill='#fff']")
        (offering,) = (each for each in offerings if screen.shows(each, time) and screen.garden_under(each, time) == garden)
        start = screen.on_ground(offering, time)
        birds = props(screen.ground, "pigeon")
        (bird,) = (each for each in birds if math.dist(screen.on_ground(each, time), start) < 10)
        for part in (bird, offering, feet):
            assert screen.shows(part, time)
            assert screen.is_in_shot(part, time, margin=21), "the pigeon or the culprit is out of shot"
        return garden


def check_leaders(screen, names):
    """Whoever is named first in a caption about the lead has the crown as it appears. Returns how
    many such captions there are."""
    calls = [each for each, words in screen.captions().items() if re.search("lead|in front", words)]
    for caption in calls:
        appears, _ = screen.span(caption)
        words = screen.caption(appears)
        crowned = [names[garden] for garden in screen.gardens_with("leads", appears)]
        named = re.search("|".join(re.escape(name) for name in sorted(names, key=len, reverse=True)), words)
        assert crowned == [named[0]], (words, crowned)
    return len(calls)


def is_behind_sheet(screen, eye, other, time):
    """Whether the way from one pair of feet to another passes under a sheet that's on screen."""
    for garden in screen.gardens:
        for peg in PEGS:
            if screen.kind(garden, peg) == "sheet" and screen.visible(f"g{garden}-{peg}-line", time):
                # Its very ends are left out, since its middle is rounded.
                ends = screen.sheet_ends(garden, peg, time, reach=19)
                if are_apart(ends, eye, other) and are_apart((eye, other), *ends):
                    return True
    return False


def are_apart(line, one, other):
    (x, y), (far_x, far_y) = line
    sides = [(far_x - x) * (spot[1] - y) - (far_y - y) * (spot[0] - x) for spot in (one, other)]
    return sides[0] * sides[1] < 0


def deed(screen, garden, time):
    """What a runner can be seen to be doing."""
    places = [screen.item(garden, peg, time)[0] for peg in PEGS]
    if "arms" in places:
        return "taking the washing in"
    assert "line" in places, "there's nothing left to run for"
    return "heading for the washing"


def sets_off_to_bluff(screen, garden, thaw):
    """Whether they're whistling in the first moment after a freeze."""
    time = next(tick for tick in screen.ticks() if tick > thaw + 1e-5)
    figure = screen.figure(garden)
    return any(screen.shows(tune, time) for tune in props(figure, "whistling"))


def is_inside(spot, outline):
    middle = [sum(each) / len(outline) for each in zip(*outline)]
    edges = zip(outline, outline[1:] + outline[:1])
    return are_apart(outline[::2], *outline[1::2]) and not any(are_apart(edge, spot, middle) for edge in edges)


def check_plan(screen, plan, garden_count, culprit, gazes, time):
    """The overhead plan has everything where the picture had it, and its sight lines go through gaps."""
    sheets, heads = [], []
    for garden in range(garden_count):
        (person,) = screen.visible(f"plan-g{garden}", time)
        heads.append(screen.where(person, time, plan))
        assert heads[-1] == screen.feet(garden, time)
        assert (person.find(".//*[@href='#ring']") is not None) == (garden == culprit)
        for peg in PEGS:
            place, is_wet = screen.item(garden, peg, time)
            drawn = {each: screen.visible(f"plan-g{garden}-{peg}-{each}", time) for each in ("line", "arms", "pool")}
            assert all(len(drawings) == (each == place) for each, drawings in drawn.items())
            assert all((each.get("fill") == WET_COLOUR) == is_wet for each in drawn.get(place, []))
            if place == "line" and screen.kind(garden, peg) == "sheet":
                ends = corners(drawn[place][0][0])[0:3:2]
                pegged = screen.sheet_ends(garden, peg, time, reach=22)
                assert all(math.dist(*pair) < 2 for pair in zip(ends, pegged))
                sheets.append(ends)

    def is_blocked(gaze):
        return any(are_apart(sheet, *gaze) and are_apart(gaze, *sheet) for sheet in sheets)

    for gaze in gazes:
        assert not is_blocked(gaze), "a sight line is drawn through a sheet"
        for end in gaze:
            assert screen.is_in_shot(screen.visible(f"plan-g{heads.index(end)}", time)[0], time)

    # The lawn is shaded just where a sheet hides it. These spots are on no shadow's edge.
    shadows = [corners(path) for path in screen.visible("plan-shade", time)[0]]
    for x in range(0, garden_count * GARDEN_WIDTH, 70):
        for y in range(0, GARDEN_DEPTH, 45):
            spot = (x + math.pi, y + math.e)
            assert any(is_inside(spot, shadow) for shadow in shadows) == is_blocked((gazes[0][0], spot))


def copied_in(rule, runners):
    return [name for name in runners if f"{name} runs" in re.split(" and | or ", rule)]


def crowd(runners, rule):
    """What a caption calls the runners whom someone with this rule followed."""
    if len(runners) < 3:
        return " and ".join(runners)
    copied = copied_in(rule, runners)
    if not copied:
        return f"{len(runners)} neighbours"
    others = len(runners) - len(copied)
    *first, last = copied + [f"{others} other{'s' * (others > 1)}"] * (others > 0)
    return f"{', '.join(first)} and {last}"


def check_witnesses(screen, names, habits, culprit, follower_count):
    """Sight lines join the heads of those whom the caption names, and lead back to the culprit."""
    plans = {}
    for line in screen.root.iterfind(f".//{SVG}path[@stroke='#ffe600']"):
        plans.setdefault(screen.parents[line], []).append(line)
    assert len(plans) == min(follower_count, 4)

    running = {culprit}
    for plan, lines in plans.items():
        freeze = screen.parents[plan]
        frozen, thawed = screen.span(plan)
        time = (frozen + thawed) / 2
        assert [each for each in screen.ground if screen.shows(each, time)][-1] is freeze, "the plan isn't on top"
        gazes = [corners(line) for line in lines]
        check_plan(screen, plan, len(names), culprit, gazes, time)

        spots = [screen.feet(garden, time) for garden in range(len(names))]
        (witness,) = {spots.index(eye) for eye, _ in gazes}
        seen = [spots.index(runner) for _, runner in gazes]
        runners = [names[each] for each in seen]
        is_bluff = sets_off_to_bluff(screen, witness, thawed)
        rule = habits[names[witness]].split(", ")[0 if is_bluff else -1].split("when ", 1)[1]
        deeds = {deed(screen, runner, time) for runner in seen}
        why = f"saw {crowd(runners, rule)} {deeds.pop() if len(deeds) == 1 else 'on the move'}"
        if is_bluff:
            why = f"{why}, and " * bool(copied_in(rule, runners)) + "strolled out with an empty basket"
        assert screen.caption(time) == f"Freeze it there! {names[witness]} {why}.", (screen.caption(time), why)
        for runner in seen:
            assert not is_behind_sheet(screen, screen.feet(witness, time), screen.feet(runner, time), time)
        assert witness not in running and running & set(seen)
        running.add(witness)


def check_legible(lines, whole, room, top, bottom):
    """These lines can be read, stay in their room, and say it all or else end in an ellipsis."""
    is_one_line = [line.text for line in lines] == [whole]
    columns = sum(2 if unicodedata.east_asian_width(each) == "W" else 1 for each in whole)
    assert is_one_line or columns * 0.9 * 8 > room, "there's room for all of it on one line"
    for line in lines:
        size, baseline = float(line.get("font-size")), float(line.get("y"))
        assert size >= 8, (size, whole)
        ems = sum(LETTER_WIDTHS.get(each, 1000) for each in line.text if not unicodedata.combining(each)) / 1000
        # Text that's left on one line is sized by an average letter, and the widest are an eighth more.
        assert ems * size <= room * (1.13 if is_one_line else 1), (line.text, room)
        assert top <= baseline - size * 0.75, (line.text, top)
        top = baseline + size * 0.22
    assert top <= bottom, (whole, bottom)

    shown, wanted = "".join("".join(line.text for line in lines).split()), "".join(whole.split())
    if shown != wanted:
        assert shown.endswith("…") and len(shown) > 1 and wanted.startswith(shown[:-1]), (shown, whole)
        assert not unicodedata.combining(wanted[len(shown) - 1]), "a letter has lost its accent"


def check_lettering(screen, league, names, followed):
    """The scoreboard and the league table have the names, habits and counts that were printed."""
    habits = {row[1]: row[-1] for row in league}
    for garden, name in enumerate(names):
        (heading,) = screen.marked[f"g{garden}-name"]
        check_legible(list(heading), name, 160, 4, 28)
        habit = [text for text in texts_in(screen.parents[heading]) if text not in list(heading)]
        check_legible(habit, habits[name], 172, 28, 48)

    standings = screen.visible("standing", 0.999)
    assert len(standings) == len(league)
    for standing, (position, name, *counts, habit) in zip(standings, league):
        edge = float(standing.find(SVG + "rect").get("height")) / 2
        who, why, cells = (texts_in(group) for group in standing[-3:])
        assert [text.text for text in who[:1] + cells] == [position] + counts
        check_legible(who[1:], name, 150 if name == followed else 180, -edge, edge)
        check_legible(why, habit, 290, -edge, edge)


def check_stars(screen, followed, name):
    """One star marks them on the terrace, one on the scoreboard and one in the league."""
    stars = screen.root.findall(f".//{SVG}use[@href='#star']")
    if followed is None:
        assert not stars
        return

    def stars_in(group):
        return [star for star in stars if group in screen.lineage(star)]

    panels = [screen.panel(garden) for garden in screen.gardens]
    assert [len(stars_in(panel)) for panel in panels] == [garden == followed for garden in range(len(panels))]
    rows = [row for row in screen.marked["standing"] for _ in stars_in(row)]
    assert [row.findall(f".//{SVG}text")[1].text for row in rows] == [name]

    for plan in screen.marked.get("plan", []):
        (star,) = stars_in(plan)
        assert star in plan.find(f"*[@class='plan-g{followed}']").iter()
        painted = list(plan.iter())
        assert not any(re.match(r"plan-g\d+-", each.get("class", "")) for each in painted[: painted.index(star)])

    # On the terrace, it's painted before any washing is, and goes wherever they do.
    painted = list(screen.ground.iter())
    first_washing = next(at for at, each in enumerate(painted) if re.match(r"g\d+-\d-", each.get("class", "")))
    on_plans = [star for plan in screen.marked.get("plan", []) for star in stars_in(plan)]
    on_terrace = [star for star in stars_in(screen.ground) if star not in on_plans]
    assert all(painted.index(star) < first_washing for star in on_terrace)
    mugs = [each for each in painted if each.get("href") == "#mug" and screen.garden_under(each, 0) == followed]
    for time in screen.ticks():
        (star,) = (each for each in on_terrace if screen.shows(each, time))
        assert screen.garden_under(star, time) == followed
        is_indoors = any(screen.shows(mug, time) for mug in mugs)
        if not is_indoors:
            assert math.dist(screen.on_ground(star, time), screen.feet(followed, time)) < 4


def check_form(screen, garden, name, row, totals, lost, captions):
    """The filmed match's row of the form, and the captions about it, say what's on screen."""
    mine = totals[garden]
    place = "=" * (totals.count(mine) > 1) + str(1 + sum(total > mine for total in totals))
    kept, rain, pool = (f"{count:,}" for count in (mine, lost["rain"], lost["pool"]))
    assert row[1:6] == [str(garden + 1), place, kept, rain, pool]
    assert f"{name} kept {kept} points, and lost {rain} to the rain and {pool} to the pool." in captions

    figure = screen.figure(garden)
    alarms = props(figure, "alarm")
    alarmed = [time for time in screen.ticks() if any(screen.shows(each, time) for each in alarms)]
    if not alarmed:
        assert row[6:] == ["-", "never", "-"]
        assert any(caption.startswith(f"{name} never ran") for caption in captions)
        return

    assert row[6] == str(screen.number("clock", alarmed[0]) / 10)
    (why,) = {screen.caption(time) for time in alarmed if ", and ran at " in screen.caption(time)}
    assert why.startswith(f"{name} ") and why.endswith(f", and ran at {row[6]} on '{row[7]}'.")
    saw = [] if row[8] == "-" else row[8].split(", ")
    assert why.startswith(f"{name} saw ") == bool(saw)
    assert crowd(saw, row[7]) in why


def film(*arguments):
    """What the command prints, and the film that it saves."""
    command = [os.environ["PROGRAM"], "-o", "cup.svg", *arguments]
    printed = subprocess.run(command, check=True, capture_output=True, encoding="utf-8").stdout
    return printed, Screen("cup.svg")


def names_in(printed):
    """Who has each garden in the match that was filmed."""
    return [row[1] for row in table(printed.split("\n\n")[3])]


def check(*arguments):
    printed, screen = film(*arguments)
    sections = printed.split("\n\n")
    league, rows = table(sections[1]), table(sections[3])
    names = names_in(printed)
    gardens, pegs = range(len(rows)), range(6)

    points = [[0 for _ in pegs] for _ in gardens]
    lost = [{"rain": 0, "pool": 0} for _ in gardens]
    seen, leaders, circled = [], [], set()
    for time in screen.ticks():
        moment = screen.number("clock", time)
        items = [[screen.item(garden, peg, time) for peg in pegs] for garden in gardens]
        scores = [screen.number(f"g{garden}-score", time) for garden in gardens]
        circled |= {garden for garden in gardens if screen.visible(f"g{garden}-ring", time)}
        if moment < len(seen):
            assert seen[moment] == (items, scores), f"moment {moment} differs when it's shown again"
            continue
        assert moment == len(seen), f"moment {len(seen)} was skipped"
        seen.append((items, scores))

        for garden in gardens:
            for peg, (place, is_wet) in enumerate(items[garden]):
                if is_wet:
                    lost[garden]["pool" if place == "pool" else "rain"] += points[garden][peg]
                    points[garden][peg] = 0
                elif place == "line" and moment > 0:
                    points[garden][peg] += RATES[screen.kind(garden, peg)]
        assert scores == [sum(each) for each in points], f"the scoreboard is wrong at {moment}"

        ahead = [garden for garden in gardens if scores[garden] == max(scores)]
        crowned = [garden for garden in gardens if screen.visible(f"g{garden}-leads", time)]
        assert crowned == (ahead if len(ahead) == 1 else [])
        if crowned and crowned != leaders[-1:]:
            leaders += crowned
        assert screen.number("changes", time) == len(leaders[1:])

    for garden in gardens:
        washing = []
        for peg, (place, is_wet) in enumerate(seen[-1][0][garden]):
            assert is_wet or place == "indoors", "the replay ends with washing still to play for"
            fate = "pool" if place == "pool" else "rain" if is_wet else points[garden][peg]
            washing.append(f"{screen.kind(garden, peg)} {fate}")
        panel = screen.panel(garden)
        assert screen.garden_under(panel, 0) == garden
        assert screen.marked[f"g{garden}-name"][0] in panel
        assert rows[garden] == [str(garden + 1), names[garden], str(sum(points[garden])), ", ".join(washing)]
    assert f"with {len(leaders) - 1} lead change" in printed
    (culprit,) = circled
    verdict = re.search(f"INQUIRY: ({re.escape(names[culprit])} (started it|went first).*)", printed)[1]
    followers = re.search(r"and (\d+) neighbours? followed", verdict)
    check_ring(screen, culprit)
    check_slow_motion(screen, culprit, names[culprit])
    check_clouds(screen, names)
    check_pigeon(screen, names)
    check_leaders(screen, names)
    habits = {row[1]: row[-1] for row in league}
    check_witnesses(screen, names, habits, culprit, int(followers[1]) if followers else 0)

    captions = {screen.caption(step / 200) for step in range(200)}
    assert f"The verdict: {verdict}" in captions
    totals = [sum(each) for each in points]
    ahead = [name for name, total in zip(names, totals) if total == max(totals)]
    full_time = f"Full time! {ahead[0]} wins it with {max(totals)} points."
    if len(ahead) > 1:
        full_time = "Full time, and it's a dead heat!" if max(totals) else "Full time, and it's a washout!"
    assert [full_time] == [caption for caption in captions if caption.startswith("Full time")]

    name = sections[5].removeprefix("FORM: ") if "--follow" in arguments else None
    followed = names.index(name) if name else None
    check_stars(screen, followed, name)
    check_lettering(screen, league, names, name)
    if name:
        form_row = table(sections[6])[int(sections[2].split()[2]) - 1]
        check_form(screen, followed, name, form_row, totals, lost[followed], captions)

    heading, headline = sections[2].split(": ")
    assert heading == ("REPLAY" if "--watch" in arguments else "HIGHLIGHT")
    assert headline in [text.text for text in screen.root.iter(SVG + "text") if screen.shows(text, 0)]
    return headline, full_time


for seed in range(1, 9):
    check("--seed", str(seed))
check("--storms", "1", "-e", "<Zoë> & 'Co': run carefully when drops 3", "-e", "Rip: run when seconds 999")
check("--seed", "2", "--storms", "1", "-e", "Len: bluff when runners 1, run when clouds 9")
check("--storms", "1", *(f"--enter=Twin {n}: run when runners {1 + n % 3}" for n in range(33)))

# Any match can be watched, however dull.
for number in range(2, 8):
    assert check("--storms", "1", "--watch", str(number), "--follow", "sly sid")[0].startswith(f"Match {number} of 7,")
assert "with 0 lead changes" in check("--storms", "1", "--watch", "1")[0]
assert "dead heat" in check("--seed", "5", "--storms", "2", "--watch", "13", "--follow", "Auntie Pru")[1]
assert "washout" in check("--seed", "275", "--storms", "17", "--watch", "116", "--follow", "The Major")[1]

# A followed neighbour is marked in the highlight too, and whether or not they ever run.
check("--storms", "2", "-e", "Gran: run when clouds 7 and runners 1 or drops 1", "--follow", "gran")
check("--storms", "1", "-e", "<Rip>: bluff when seconds 3, run when drops 14", "--follow", "<rip>", "--watch", "worst")

# Someone who copies by name is filmed following that neighbour: on a bluff, in a crowd, or never.
for rule in ("bluff when mrs nimbus runs, run when clouds 7", "run when SLY SID runs", "run when Dot runs and runners 3"):
    check("--storms", "1", "-e", f"Len: {rule}", "--follow", "Len", "--watch", "1")
    assert any(words.startswith("Freeze it there! Len saw ") for words in Screen("cup.svg").captions().values())
check("-e", "Gran: run when Bald Derek runs and runners 1", "--follow", "Gran", "--watch", "81")
check("--storms", "1", "-e", "Vi: run when <len> runs", "-e", "<Len>: run when Vi runs", "--follow", "Vi")

# Names and habits of any length can be read, in any letters, however tight the league's rows are.
check("--storms", "1", "-e", "Gran: bluff when seconds 4, run carefully when clouds 7 and runners 1 or Bald Derek runs and clouds 6 or drops 3")
draw = random.Random(1)
for entry_count in [1, 2, 3, 4, 5, 17] * 10:
    entrants = {}
    for number in range(entry_count):
        alphabet = draw.choice(["dbg", "W@", "il", "eat", "<&'", "Щж", "洗濯", ["e\u0301", "n"]])
        words = ["".join(draw.choices(alphabet, k=draw.choice([3, 3, 7, 12, 45]))) for _ in range(draw.randint(1, 6))]
        triggers = ["drops 2", "clouds 7", "seconds 100", "Dot runs", *(f"{name} runs" for name in entrants)]
        rule = "".join(draw.choice([" and ", " or "]) + draw.choice(triggers) for _ in range(draw.choice([0, 2, 3, 6, 30])))
        entrants[" ".join(words) + str(number)] = "run when drops 1" + rule
    followed = draw.choice(list(entrants))
    printed, screen = film("--storms", "1", "--follow", followed, *(f"--enter={name}: {habit}" for name, habit in entrants.items()))
    check_lettering(screen, table(printed.split("\n\n")[1]), names_in(printed), followed)

# It takes many films to meet a lead that's gone before there's room for its caption.
lead_calls = 0
for seed in range(1, 201):
    printed, screen = film("--seed", str(seed), "--storms", "4")
    lead_calls += check_leaders(screen, names_in(printed))
assert lead_calls > 200, "the pundits have gone quiet about the lead"

# A pigeon that gets the blame is in shot.
printed, screen = film("--seed", "41")
assert check_pigeon(screen, names_in(printed)) == names_in(printed).index("Bald Derek")

# So it is in any garden, and when it hits a bluffer who's out for a stroll. Few inquiries blame one.
fooled = set()
for seed in range(1, 401):
    printed, screen = film("--seed", str(seed), "--storms", "1", "-e", "Len: bluff when seconds 2, run when drops 1")
    fooled.add(check_pigeon(screen, names_in(printed)))
assert len(fooled - {None}) >= 7
