#!/usr/bin/env python3
"""A pigeon that gets the blame is in shot."""
from watching.command import film
from watching.sky import check_pigeon


def watch_bald_derek():
    screen, printout = film("--seed", "41")
    assert check_pigeon(screen, printout.names) == printout.names.index("Bald Derek")


def watch_many_gardens():
    """It can hit a bluffer who's out for a stroll, too. Few inquiries blame one, so this takes many films."""
    fooled = set()
    for seed in range(1, 401):
        screen, printout = film("--seed", str(seed), "--storms", "1", "-e", "Len: bluff when seconds 2, run when drops 1")
        fooled.add(check_pigeon(screen, printout.names))
    assert len(fooled - {None}) >= 7


if __name__ == "__main__":
    watch_bald_derek()
    watch_many_gardens()
