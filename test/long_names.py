#!/usr/bin/env python3
"""Names and habits of any length can be read, in any letters, however tight the league's rows are."""
import random

from watching.command import film
from watching.lettering import check_lettering

ALPHABETS = ["dbg", "W@", "il", "eat", "<&'", "Щж", "洗濯", ["e\u0301", "n"]]


def random_entrants(draw, count):
    """Returns each one's name and habit. A habit can copy those who come before it."""
    entrants = {}
    for number in range(count):
        alphabet = draw.choice(ALPHABETS)
        words = ["".join(draw.choices(alphabet, k=draw.choice([3, 3, 7, 12, 45]))) for _ in range(draw.randint(1, 6))]
        triggers = ["drops 2", "clouds 7", "seconds 100", "Dot runs", *(f"{name} runs" for name in entrants)]
        rule = "".join(draw.choice([" and ", " or "]) + draw.choice(triggers) for _ in range(draw.choice([0, 2, 3, 6, 30])))
        entrants[" ".join(words) + str(number)] = "run when drops 1" + rule
    return entrants


def main():
    draw = random.Random(1)
    for count in [1, 2, 3, 4, 5, 17] * 10:
        entrants = random_entrants(draw, count)
        favourite = draw.choice(list(entrants))
        entries = [f"--enter={name}: {habit}" for name, habit in entrants.items()]
        screen, printout = film("--storms", "1", "--follow", favourite, *entries)
        assert printout.favourite == favourite
        check_lettering(screen, printout)


if __name__ == "__main__":
    main()
