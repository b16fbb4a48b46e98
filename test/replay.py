#!/usr/bin/env python3
"""Watches the saved SVG as a viewer would, scores the match from what's on screen, and compares
that with what the command printed. It works out where things are drawn too, since a label can be
right on a drawing that's in the wrong place. It shares no code with the program."""
import os
import random
import subprocess

from watching.captions import check_full_time, check_leaders
from watching.favourite import check_form, check_stars
from watching.inquiry import check_inquiry
from watching.lettering import check_lettering
from watching.printout import Printout
from watching.scoring import check_result, check_scoreboard
from watching.screen import Screen
from watching.sky import check_clouds, check_pigeon


def film(*arguments):
    """The film that the command saves, and what it prints."""
    command = [os.environ["PROGRAM"], "-o", "cup.svg", *arguments]
    printed = subprocess.run(command, check=True, capture_output=True, encoding="utf-8").stdout
    printout = Printout(printed)
    assert printout.heading == ("REPLAY" if "--watch" in arguments else "HIGHLIGHT")
    assert (printout.favourite is not None) == ("--follow" in arguments)
    return Screen("cup.svg"), printout


def check(*arguments):
    """Makes every check of one film, and returns it with its printout."""
    screen, printout = film(*arguments)
    score = check_scoreboard(screen)
    check_result(screen, printout, score)
    check_full_time(screen, printout, score)
    check_leaders(screen, printout.names)
    check_inquiry(screen, printout)
    check_clouds(screen, printout.names)
    check_pigeon(screen, printout.names)
    check_lettering(screen, printout)
    check_stars(screen, printout)
    if printout.favourite:
        check_form(screen, printout, score)
    return screen, printout


for seed in range(1, 9):
    check("--seed", str(seed))
check("--storms", "1", "-e", "<Zoë> & 'Co': run carefully when drops 3", "-e", "Rip: run when seconds 999")
check("--seed", "2", "--storms", "1", "-e", "Len: bluff when runners 1, run when clouds 9")
check("--storms", "1", *(f"--enter=Twin {n}: run when runners {1 + n % 3}" for n in range(33)))

# Any match can be watched, however dull.
for number in range(2, 8):
    _, printout = check("--storms", "1", "--watch", str(number), "--follow", "sly sid")
    assert (printout.match_number, printout.match_count) == (number, 7)
_, printout = check("--storms", "1", "--watch", "1")
assert printout.lead_changes == 0
screen, _ = check("--seed", "5", "--storms", "2", "--watch", "13", "--follow", "Auntie Pru")
assert "Full time, and it's a dead heat!" in screen.captions_seen
screen, _ = check("--seed", "275", "--storms", "17", "--watch", "116", "--follow", "The Major")
assert "Full time, and it's a washout!" in screen.captions_seen

# A followed neighbour is marked in the highlight too, and whether or not they ever run.
check("--storms", "2", "-e", "Gran: run when clouds 7 and runners 1 or drops 1", "--follow", "gran")
check("--storms", "1", "-e", "<Rip>: bluff when seconds 3, run when drops 14", "--follow", "<rip>", "--watch", "worst")

# Someone who copies by name is filmed following that neighbour: on a bluff, in a crowd, or never.
for rule in ("bluff when mrs nimbus runs, run when clouds 7", "run when SLY SID runs", "run when Dot runs and runners 3"):
    screen, _ = check("--storms", "1", "-e", f"Len: {rule}", "--follow", "Len", "--watch", "1")
    assert any(words.startswith("Freeze it there! Len saw ") for words in screen.captions().values())
check("-e", "Gran: run when Bald Derek runs and runners 1", "--follow", "Gran", "--watch", "81")
check("--storms", "1", "-e", "Vi: run when <len> runs", "-e", "<Len>: run when Vi runs", "--follow", "Vi")

# Names and habits of any length can be read, in any letters, however tight the league's rows are.
check("--storms", "1", "-e", "Gran: bluff when seconds 4, run carefully when clouds 7 and runners 1 or Bald Derek runs and clouds 6 or drops 3")
draw = random.Random(1)
for entry_count in [1, 2, 3, 4, 5, 17] * 10:
    entrants = {}
    for number in range(entry_count):
        alphabet = draw.choice(["dbg", "W@", "il", "eat", "<&'", "Щж", "洗濯", ["e\u0301", "n"]])
        words = ["".join(draw.choices(alphabet, k=draw.choice([3, 3, 7, 12, 45]))) for _ in range(draw.randint(1, 6))]
        triggers = ["drops 2", "clouds 7", "seconds 100", "Dot runs", *(f"{name} runs" for name in entrants)]
        rule = "".join(draw.choice([" and ", " or "]) + draw.choice(triggers) for _ in range(draw.choice([0, 2, 3, 6, 30])))
        entrants[" ".join(words) + str(number)] = "run when drops 1" + rule
    followed = draw.choice(list(entrants))
    screen, printout = film("--storms", "1", "--follow", followed, *(f"--enter={name}: {habit}" for name, habit in entrants.items()))
    check_lettering(screen, printout)
    assert printout.favourite == followed

# It takes many films to meet a lead that's gone before there's room for its caption.
lead_calls = 0
for seed in range(1, 201):
    screen, printout = film("--seed", str(seed), "--storms", "4")
    lead_calls += check_leaders(screen, printout.names)
assert lead_calls > 200, "the pundits have gone quiet about the lead"

# A pigeon that gets the blame is in shot.
screen, printout = film("--seed", "41")
assert check_pigeon(screen, printout.names) == printout.names.index("Bald Derek")

# So it is in any garden, and when it hits a bluffer who's out for a stroll. Few inquiries blame one.
fooled = set()
for seed in range(1, 401):
    screen, printout = film("--seed", str(seed), "--storms", "1", "-e", "Len: bluff when seconds 2, run when drops 1")
    fooled.add(check_pigeon(screen, printout.names))
assert len(fooled - {None}) >= 7
