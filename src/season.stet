// Plays every fixture in the rota, and gathers what there is to print and film.
import ./form { Form, Performance }
import ./habits { Entrant }
import ./laws
import ./league { Standing, is_ranked, rank }
import ./play
import ./report { Report }
import ./rota
import ./viewing { Viewing }

// Keeps the best match so far, and how many lead changes each match had.
type Shortlist { best: Report? = none, counts: List<Int> = [] }
  claim (@best is none) == @counts.is_empty()
  claim if @best is some(best) { @counts.all(count => count <= best.lead_changes.size) }

// A tie goes to the bigger stampede, and then to the earlier match.
fn Shortlist.offer(edit self, take report: Report) {
  claim @counts == old @counts + [(old report).lead_changes.size]
  claim if old @best is some(holder) and (old report).merit() <= holder.merit() {
    identical(@best, old @best)
  } else {
    @best is some(best) and identical(best, old report)
  }

  count = report.lead_changes.size
  is_better = match @best {
    none => true
    some(best) => count > best.lead_changes.size
      or (count == best.lead_changes.size and report.follower_count() > best.follower_count())
  }

  @counts.push(count)
  if is_better { @best = report }
}

// Keeps the favourite's matches, and the match that's been chosen to watch so far.
data Scrapbook { matches: List<Performance> = [], watched: Report? = none }

// `lineup` has the entrant in each garden.
fn Scrapbook.offer(edit self, viewer: Viewing, report: Report, lineup: [Int]) {
  claim identical(@watched, old @watched)
    or (@watched is some(chosen) and identical(chosen, report))

  if lineup.find_where(entrant => entrant == viewer.favourite) is some(garden) {
    @matches.push(Performance(report.game, garden))
  }

  if viewer.choice is some(choice) and choice.prefers(report.number, @watched?.number, @matches) {
    @watched = report
  }
}

pub data Season {
  storms: Int,
  matches: Int,
  league: List<Standing>,  // best first
  highlight: Report,
  watched: Report? = none,  // the match that the user chose to watch
  form: Form? = none,       // the favourite's
}

// The match that's printed and filmed.
pub fn Season.featured(self) -> read Report { @watched else @highlight }

// Where the favourite is in the featured match.
pub fn Season.starred_garden(self) -> Int? { (try @form).matches[@featured().number - 1].garden }

pub fn play_season(
  entrants: [Entrant],
  seed: Int,
  storms: Int,
  viewer: Viewing = Viewing {},
) -> Season {
  require entrants.size >= 1 and storms >= 1
  claim is_ranked(result.league)

  // The highlight is one of the matches that were played, and none of them had more lead changes.
  claim result.matches == play.play.calls.size
  claim any play.play(_, _) returned game { identical(game, result.highlight.game) }
  claim every play.play(_, _) returned game {
    laws.lead_change_count(game.frames) <= laws.lead_change_count(result.highlight.game.frames)
  }

  // A watched match is just as it was played.
  claim if result.watched is some(chosen) {
    any play.play(_, _) returned game { identical(game, chosen.game) }
  }

  var league = entrants.map(entrant => Standing { entrant }), shortlist = Shortlist {}
  var scrapbook = Scrapbook {}
  rota.for_each_fixture(seed, storms, entrants.size, (conditions, lineup) => {
    game = play.play(conditions, lineup.map(entrant => entrants[entrant]))
    report = Report(shortlist.counts.size + 1, game)
    for garden, entrant in lineup { league[entrant].record(report, garden) }
    scrapbook.offer(viewer, report, lineup)
    shortlist.offer(report)
  })

  // The shortlist has heard of every match.
  prove every play.play(_, _) returned game {
    shortlist.counts.has(laws.lead_change_count(game.frames))
  }

  rank(edit league)
  highlight = shortlist.best else panic("a season has at least one match")
  Scrapbook { matches, watched } = take scrapbook
  Season {
    storms,
    matches: shortlist.counts.size,
    league,
    highlight,
    watched,
    form: viewer.favourite.map(at => Form { entrant: entrants[at], matches }),
  }
}
