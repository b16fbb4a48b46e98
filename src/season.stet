// Plays every fixture in the rota, and gathers what there is to print and film.
import ./form { Form, Performance }
import ./habits { Entrant }
import ./laws
import ./league { Standing, is_ranked, rank }
import ./play
import ./report { Report }
import ./rota
import ./shortlist { Shortlist }
import ./viewing { Viewing }

pub data Season {
  storms: Int,
  matches: Int,
  league: List<Standing>,  // best first
  highlight: Report,
  watched: Report? = none,  // the match that the user chose to watch
  form: Form? = none,       // the favourite's
}

// The match that's printed and filmed.
pub fn Season.featured(self) -> read Report { @watched else @highlight }

// Where the favourite is in the featured match.
pub fn Season.starred_garden(self) -> Int? { (try @form).matches[@featured().number - 1].garden }

pub fn play_season(
  entrants: [Entrant],
  seed: Int,
  storms: Int,
  viewer: Viewing = Viewing {},
) -> Season {
  require entrants.size >= 1 and storms >= 1
  claim is_ranked(result.league)

  // The highlight is one of the matches that were played, and none of them had more lead changes.
  claim result.matches == play.play.calls.size
  claim any play.play(_, _) returned game { identical(game, result.highlight.game) }
  claim every play.play(_, _) returned game {
    laws.lead_change_count(game.frames) <= laws.lead_change_count(result.highlight.game.frames)
  }

  // A watched match is just as it was played.
  claim if result.watched is some(chosen) {
    any play.play(_, _) returned game { identical(game, chosen.game) }
  }

  var league = entrants.map(entrant => Standing { entrant }), shortlist = Shortlist()
  var performances = List<Performance>()
  rota.for_each_fixture(seed, storms, entrants.size, (conditions, lineup) => {
    game = play.play(conditions, lineup.map(entrant => entrants[entrant]))
    report = Report(shortlist.counts.size + 1, game)
    for garden, entrant in lineup { league[entrant].record(report, garden) }
    if lineup.find_where(entrant => entrant == viewer.favourite) is some(garden) {
      performances.push(Performance(report.game, garden))
    }

    if viewer.choice is some(choice) { shortlist.offer_to_watch(report, choice, performances) }
    shortlist.offer_as_highlight(report)
  })

  // The shortlist has heard of every match.
  prove every play.play(_, _) returned game {
    shortlist.counts.has(laws.lead_change_count(game.frames))
  }

  rank(edit league)
  Season {
    storms,
    matches: shortlist.counts.size,
    league,
    highlight: shortlist.highlight else panic("a season has at least one match"),
    watched: shortlist.watched,
    form: viewer.favourite.map(at => Form { entrant: entrants[at], matches: performances }),
  }
}
