"""Reads what the command prints. A table's cells are kept as text."""
import re
from collections import namedtuple

Standing = namedtuple("Standing", "position name counts habit")
MatchRow = namedtuple("MatchRow", "garden name points washing")
FormRow = namedtuple("FormRow", "match garden place points rain pool ran because saw")

HEADLINE = re.compile(r"Match (?P<number>\d+) of (?P<count>\d+), with (?P<changes>\d+) lead changes?")


def rows_of(table):
    return [re.split(r"  +", line.strip()) for line in table.splitlines()[1:]]


class Printout:
    def __init__(self, text):
        _title, league, announcement, match, inquiry, *form = text.rstrip("\n").split("\n\n")
        self.league = [Standing(position, name, counts, habit) for position, name, *counts, habit in rows_of(league)]
        self.habits = {standing.name: standing.habit for standing in self.league}

        self.heading, self.headline = announcement.split(": ")
        numbers = HEADLINE.fullmatch(self.headline)
        self.match_number, self.match_count = int(numbers["number"]), int(numbers["count"])
        self.lead_changes = int(numbers["changes"])
        self.match = [MatchRow(*row) for row in rows_of(match)]
        self.names = [row.name for row in self.match]  # by garden

        self.verdict = re.fullmatch("INQUIRY: (.*)", inquiry)[1]
        followers = re.search(r"and (\d+) neighbours? followed", self.verdict)
        self.follower_count = int(followers[1]) if followers else 0

        # The favourite is the neighbour whom --follow names.
        self.favourite, self.form = None, []
        if form:
            heading, matches, _totals = form
            self.favourite = heading.removeprefix("FORM: ")
            self.form = [FormRow(*row) for row in rows_of(matches)]
