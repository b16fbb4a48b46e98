"""Checks what the pundits say about the match, and works out what they should call a crowd."""
import re


def check_leaders(screen, names):
    """Whoever is named first in a caption about the lead has the crown as it appears. Returns how
    many such captions there are."""
    calls = [each for each, words in screen.captions().items() if re.search("lead|in front", words)]
    for caption in calls:
        appears, _ = screen.span(caption)
        words = screen.caption(appears)
        crowned = [names[garden] for garden in screen.gardens_with("leads", appears)]
        named = re.search("|".join(re.escape(name) for name in sorted(names, key=len, reverse=True)), words)
        assert crowned == [named[0]], (words, crowned)
    return len(calls)


def check_full_time(screen, printout, score):
    """One caption gives the result."""
    best = max(score.totals())
    if score.leader() is not None:
        call = f"Full time! {printout.names[score.leader()]} wins it with {best} points."
    else:
        call = "Full time, and it's a dead heat!" if best else "Full time, and it's a washout!"
    assert [words for words in screen.captions_seen if words.startswith("Full time")] == [call]


def copied_in(part, runners):
    return [name for name in runners if f"{name} runs" in part.split(" and ")]


def crowd(runners, part):
    """What a caption calls the runners whom someone followed, if this `or` part sent them."""
    if len(runners) < 3:
        return " and ".join(runners)
    copied = copied_in(part, runners)
    if not copied:
        return f"{len(runners)} neighbours"
    others = len(runners) - len(copied)
    *first, last = copied + [f"{others} other{'s' * (others > 1)}"] * (others > 0)
    return f"{', '.join(first)} and {last}"
