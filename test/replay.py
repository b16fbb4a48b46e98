#!/usr/bin/env python3
"""Watches whole films as a viewer would, scores each match from what's on screen, and compares that
with what the command printed. It works out where things are drawn too, since a label can be right
on a drawing that's in the wrong place."""
from watching.captions import check_full_time, check_leaders
from watching.command import film
from watching.favourite import check_form, check_stars
from watching.inquiry import check_inquiry
from watching.lettering import check_lettering
from watching.scoring import check_result, check_scoreboard
from watching.sky import check_clouds, check_pigeon


def check(*arguments):
    """Makes every check of one film, and returns it with its printout."""
    screen, printout = film(*arguments)
    score = check_scoreboard(screen)
    check_result(screen, printout, score)
    check_full_time(screen, printout, score)
    check_leaders(screen, printout.names)
    check_inquiry(screen, printout)
    check_clouds(screen, printout.names)
    check_pigeon(screen, printout.names)
    check_lettering(screen, printout)
    check_stars(screen, printout)
    if printout.favourite:
        check_form(screen, printout, score)
    return screen, printout


def watch_highlights():
    for seed in range(1, 9):
        check("--seed", str(seed))


def watch_entrants():
    """There's markup in a name, a bluffer who follows, a wide terrace and a long habit."""
    check("--storms", "1", "-e", "<Zoë> & 'Co': run carefully when drops 3", "-e", "Rip: run when seconds 999")
    check("--seed", "2", "--storms", "1", "-e", "Len: bluff when runners 1, run when clouds 9")
    check("--storms", "1", *(f"--enter=Twin {n}: run when runners {1 + n % 3}" for n in range(33)))
    habit = "bluff when seconds 4, run carefully when clouds 7 and runners 1 or Bald Derek runs and clouds 6 or drops 3"
    check("--storms", "1", "-e", f"Gran: {habit}")


def watch_chosen_matches():
    """Any match can be watched, however dull."""
    for number in range(2, 8):
        _, printout = check("--storms", "1", "--watch", str(number), "--follow", "sly sid")
        assert (printout.match_number, printout.match_count) == (number, 7)
    _, printout = check("--storms", "1", "--watch", "1")
    assert printout.lead_changes == 0
    screen, _ = check("--seed", "5", "--storms", "2", "--watch", "13", "--follow", "Auntie Pru")
    assert "Full time, and it's a dead heat!" in screen.captions_seen
    screen, _ = check("--seed", "275", "--storms", "17", "--watch", "116", "--follow", "The Major")
    assert "Full time, and it's a washout!" in screen.captions_seen


def watch_favourites():
    """A favourite is marked in the highlight too, and whether or not they ever run."""
    check("--storms", "2", "-e", "Gran: run when clouds 7 and runners 1 or drops 1", "--follow", "gran")
    check("--storms", "1", "-e", "<Rip>: bluff when seconds 3, run when drops 14", "--follow", "<rip>", "--watch", "worst")


def watch_copiers():
    """Someone who copies by name is filmed following that neighbour: on a bluff, in a crowd, or never."""
    for habit in ("bluff when mrs nimbus runs, run when clouds 7", "run when SLY SID runs", "run when Dot runs and runners 3"):
        screen, _ = check("--storms", "1", "-e", f"Len: {habit}", "--follow", "Len", "--watch", "1")
        assert any(words.startswith("Freeze it there! Len saw ") for words in screen.captions().values())
    check("-e", "Gran: run when Bald Derek runs and runners 1", "--follow", "Gran", "--watch", "81")
    check("--storms", "1", "-e", "Vi: run when <len> runs", "-e", "<Len>: run when Vi runs", "--follow", "Vi")


def watch_mixed_rules():
    """A caption names a copied neighbour only if they're in the `or` part that sent the witness."""
    for rule, who in (
        ("runners 3 or Dot runs and drops 9", "3 neighbours"),
        ("Dot runs and drops 9 or runners 3", "3 neighbours"),
        ("Dot runs and runners 3 and clouds 9 or runners 3", "Dot and 2 others"),
    ):
        screen, _ = check("--seed", "2", "--storms", "1", "-e", f"Len: run when {rule}")
        assert f"Freeze it there! Len saw {who} on the move." in screen.captions_seen


if __name__ == "__main__":
    watch_highlights()
    watch_entrants()
    watch_chosen_matches()
    watch_favourites()
    watch_copiers()
    watch_mixed_rules()
