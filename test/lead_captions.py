#!/usr/bin/env python3
"""No caption announces a leader who has lost the lead. It takes many films to meet a lead that's
gone before there's room for its caption."""
from watching.captions import check_leaders
from watching.command import film


def main():
    calls = 0
    for seed in range(1, 201):
        screen, printout = film("--seed", str(seed), "--storms", "4")
        calls += check_leaders(screen, printout.names)
    assert calls > 200, "the pundits have gone quiet about the lead"


if __name__ == "__main__":
    main()
