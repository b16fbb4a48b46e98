"""Checks that names and habits can be read."""
import unicodedata

from .svg import SVG, texts_in

# Helvetica's letters, in thousandths of their size, in whichever of regular and bold is wider.
LETTERS_BY_WIDTH = {
    280: " ',./\\Iijl|", 333: "!()-:;[]`ft", 389: "*r{}", 500: '"z', 556: "0123456789#$_Jaceksvxy",
    584: "+<=>^~", 611: "?FLTZbdghnopqu", 667: "EPSVXY", 722: "&ABCDHKNRU", 778: "GOQw", 833: "M",
    889: "%m", 944: "W", 1015: "@",
}
LETTER_WIDTHS = {letter: width for width, letters in LETTERS_BY_WIDTH.items() for letter in letters}


def check_legible(lines, whole, room, top, bottom):
    """These lines can be read, stay in their room, and say it all or else end in an ellipsis."""
    is_one_line = [line.text for line in lines] == [whole]
    columns = sum(2 if unicodedata.east_asian_width(each) == "W" else 1 for each in whole)
    assert is_one_line or columns * 0.9 * 8 > room, "there's room for all of it on one line"
    for line in lines:
        size, baseline = float(line.get("font-size")), float(line.get("y"))
        assert size >= 8, (size, whole)
        ems = sum(LETTER_WIDTHS.get(each, 1000) for each in line.text if not unicodedata.combining(each)) / 1000
        # Text that's left on one line is sized by an average letter, and the widest are an eighth more.
        assert ems * size <= room * (1.13 if is_one_line else 1), (line.text, room)
        assert top <= baseline - size * 0.75, (line.text, top)
        top = baseline + size * 0.22
    assert top <= bottom, (whole, bottom)

    shown, wanted = "".join("".join(line.text for line in lines).split()), "".join(whole.split())
    if shown != wanted:
        assert shown.endswith("…") and len(shown) > 1 and wanted.startswith(shown[:-1]), (shown, whole)
        assert not unicodedata.combining(wanted[len(shown) - 1]), "a letter has lost its accent"


def check_lettering(screen, printout):
    """The scoreboard and the league table have the names, habits and counts that were printed."""
    for garden, name in enumerate(printout.names):
        (heading,) = screen.marked[f"g{garden}-name"]
        check_legible(list(heading), name, 160, 4, 28)
        habit = [text for text in texts_in(screen.parents[heading]) if text not in list(heading)]
        check_legible(habit, printout.habits[name], 172, 28, 48)

    standings = screen.visible("standing", 0.999)
    assert len(standings) == len(printout.league)
    for standing, row in zip(standings, printout.league):
        edge = float(standing.find(SVG + "rect").get("height")) / 2
        who, why, cells = (texts_in(group) for group in standing[-3:])
        assert [text.text for text in who[:1] + cells] == [row.position] + row.counts
        check_legible(who[1:], row.name, 150 if row.name == printout.favourite else 180, -edge, edge)
        check_legible(why, row.habit, 290, -edge, edge)
