"""Scores a match from what's on screen, and compares that with the scoreboard and the printout."""
from .screen import PEGS
from .svg import texts_in

RATES = {"sheet": 3, "shirt": 2, "pants": 1, "sock": 1}


class Score:
    """A viewer's own count of the match so far."""

    def __init__(self, screen):
        self.kinds = [[screen.kind(garden, peg) for peg in PEGS] for garden in screen.gardens]
        self.items = None  # where each one is, and whether it's wet
        self.points = [[0 for _ in PEGS] for _ in screen.gardens]
        self.lost = [{"rain": 0, "pool": 0} for _ in screen.gardens]
        self.leaders = []  # each garden that has taken the lead, in order

    def add_moment(self, moment, items):
        self.items = items
        for garden, wash in enumerate(items):
            for peg, (place, is_wet) in enumerate(wash):
                if is_wet:
                    self.lost[garden]["pool" if place == "pool" else "rain"] += self.points[garden][peg]
                    self.points[garden][peg] = 0
                elif place == "line" and moment > 0:
                    self.points[garden][peg] += RATES[self.kinds[garden][peg]]

        leader = self.leader()
        if leader is not None and [leader] != self.leaders[-1:]:
            self.leaders.append(leader)

    def totals(self):
        return [sum(wash) for wash in self.points]

    def leader(self):
        """The garden that's ahead outright, if one is."""
        totals = self.totals()
        return totals.index(max(totals)) if totals.count(max(totals)) == 1 else None

    def lead_changes(self):
        return len(self.leaders[1:])


def check_scoreboard(screen):
    """The scoreboard is right at every moment, each time that it's shown. Returns the final score."""
    score, seen = Score(screen), []
    for time in screen.ticks():
        moment = screen.number("clock", time)
        items = [[screen.item(garden, peg, time) for peg in PEGS] for garden in screen.gardens]
        totals = [screen.number(f"g{garden}-score", time) for garden in screen.gardens]
        if moment < len(seen):
            assert seen[moment] == (items, totals), f"moment {moment} differs when it's shown again"
            continue
        assert moment == len(seen), f"moment {len(seen)} was skipped"
        seen.append((items, totals))

        score.add_moment(moment, items)
        assert totals == score.totals(), f"the scoreboard is wrong at {moment}"
        assert screen.gardens_with("leads", time) == ([] if score.leader() is None else [score.leader()])
        assert screen.number("changes", time) == score.lead_changes()
    return score


def check_result(screen, printout, score):
    """The match that's printed is the one on screen, down to the last sock."""
    assert len(printout.match) == len(screen.gardens)
    for garden, row in enumerate(printout.match):
        washing = []
        for peg, (place, is_wet) in enumerate(score.items[garden]):
            assert is_wet or place == "indoors", "the film ends with washing still to play for"
            fate = "pool" if place == "pool" else "rain" if is_wet else score.points[garden][peg]
            washing.append(f"{score.kinds[garden][peg]} {fate}")
        assert (row.garden, row.points, row.washing) == (str(garden + 1), str(score.totals()[garden]), ", ".join(washing))
        assert screen.garden_under(screen.panel(garden), 0) == garden
        assert screen.marked[f"g{garden}-name"][0] in screen.panel(garden)

    assert score.leaders and printout.lead_changes == score.lead_changes()
    assert printout.headline in [text.text for text in texts_in(screen.root) if screen.shows(text, 0)]
