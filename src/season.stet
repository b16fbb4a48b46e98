// A season: every storm is played once for each way round the terrace.
import random
import ./form { Form, Performance }
import ./habits { Entrant }
import ./inquiry { Stampede }
import ./laws
import ./play { Conditions, LeadChange, Match }
import ./viewing { Viewing }
import ./washing

// Says which place in a storm's draw has this garden on this turn.
fn occupant(count: Size, turn: Size, garden: Size) -> Size {
  require turn < count and garden < count
  claim result < count

  if garden + turn < count { garden + turn } else { garden + turn - count }
}

// Over a storm's turns, everyone has each garden exactly once.
pub proof fn everyone_has_every_garden(count: Size, place: Size, garden: Size, turn: Size) {
  require place < count and garden < count and turn < count

  claim (occupant(count, turn, garden) == place) == (turn == (place - garden).floor_mod(count))
}

// On each turn, everyone has exactly one garden.
pub proof fn everyone_plays_every_turn(count: Size, place: Size, garden: Size, turn: Size) {
  require place < count and garden < count and turn < count

  claim (occupant(count, turn, garden) == place) == (garden == (place - turn).floor_mod(count))
}

// Calls `visit` with each match's conditions, and the entrant in each of its gardens.
fn for_each_fixture(seed: Int, storms: Int, count: Size, visit: fn(Conditions, List<Int>)) {
  for storm in 0..storms {
    var rng = random.stream(seed, storm)
    conditions = Conditions(edit rng, count)

    // Taking turns keeps the same people side by side, so there's a new draw for each storm.
    var draw = List.filled_by(count, entrant => entrant)
    rng.shuffle(edit draw)
    for turn in 0..count {
      visit(conditions, List.filled_by(count, garden => draw[occupant(count, turn, garden)]))
    }
  }
}

pub data Standing {
  entrant: Entrant,
  played: Int = 0,
  won: Int = 0,
  soaked: Int = 0,  // items that the rain got
  splashes: Int = 0,
  stampedes: Int = 0,  // that they started
  points: Int = 0,
}

pub type Report {
  pub readonly number: Int,  // in the season, from 1
  pub readonly game: Match,
  pub readonly lead_changes: List<LeadChange>,
  pub readonly stampede: Stampede?,
}
  claim @lead_changes.size == laws.lead_change_count(@game.frames)
  claim if @stampede is some(found) { inquiry.is_verdict(found, @game.outings, @game.outings.size) }

  // There's an inquiry whenever someone went unprompted, and only such an outing is blamed.
  claim match @stampede {
    some(found) => found.start.decision.followed.is_empty()
    none => @game.outings.all(outing => not outing.decision.followed.is_empty())
  }

pub fn Report.new(number: Int, take game: Match) -> Report {
  claim result.number == number and identical(result.game, old game)

  lead_changes = game.lead_changes()
  Report { number, lead_changes, stampede: inquiry.investigate(game.outings), game }
}

fn Report.follower_count(self) -> Int { @stampede?.followers.size else 0 }

fn Standing.record(edit self, report: Report, garden: Int) {
  spec frames = report.game.frames
  claim @entrant == old @entrant and @played == old @played + 1
  claim frames.last() is some(full_time)
    and 0 <= garden < full_time.size
    and @points == old @points + laws.points_of(full_time[garden])
    and @won == old @won + Int(laws.is_ahead(full_time, garden))
    and @soaked
      == old @soaked + full_time[garden].items.count(item => item.is_wet and item.place != :pool)

  // It isn't a stampede unless somebody followed.
  claim @stampedes
    == old @stampedes + Int(
      report.stampede is some(found)
        and found.start.garden == garden
        and not found.followers.is_empty()
    )

  game = report.game
  items = game.frames[game.whistle()][garden].items
  @played += 1
  @points += washing.score(items)
  @soaked += items.count(item => item.is_wet and item.place != :pool)
  if game.leader(game.whistle()) == garden { @won += 1 }
  for moment in 0..=game.whistle() {
    if game.is_splash(garden, moment) { @splashes += 1 }
  }

  if report.follower_count() > 0 and report.stampede?.start.garden == garden { @stampedes += 1 }
}

// Lead changes come first, and the size of the stampede breaks a tie.
spec fn Report.merit(self) -> (Int, Int) {
  (@lead_changes.size, if @stampede is some(stampede) { stampede.followers.size } else { 0 })
}

// Keeps the best match so far, and how many lead changes each match had.
type Shortlist { best: Report? = none, counts: List<Int> = [] }
  claim (@best is none) == @counts.is_empty()
  claim if @best is some(best) { @counts.all(count => count <= best.lead_changes.size) }

// A tie goes to the bigger stampede, and then to the earlier match.
fn Shortlist.offer(edit self, take report: Report) {
  claim @counts == old @counts + [(old report).lead_changes.size]
  claim if old @best is some(holder) and (old report).merit() <= holder.merit() {
    identical(@best, old @best)
  } else {
    @best is some(best) and identical(best, old report)
  }

  count = report.lead_changes.size
  is_better = match @best {
    none => true
    some(best) => count > best.lead_changes.size
      or (count == best.lead_changes.size and report.follower_count() > best.follower_count())
  }

  @counts.push(count)
  if is_better { @best = report }
}

// Keeps the favourite's matches, and the match that's been chosen to watch so far.
data Scrapbook { matches: List<Performance> = [], watched: Report? = none }

// `lineup` has the entrant in each garden.
fn Scrapbook.offer(edit self, viewer: Viewing, report: Report, lineup: [Int]) {
  claim identical(@watched, old @watched)
    or (@watched is some(chosen) and identical(chosen, report))

  if lineup.find_where(entrant => entrant == viewer.favourite) is some(garden) {
    @matches.push(Performance(report.game, garden))
  }

  if viewer.choice is some(choice) and choice.prefers(report.number, @watched?.number, @matches) {
    @watched = report
  }
}

pub data Season {
  storms: Int,
  matches: Int,
  league: List<Standing>,  // best first
  highlight: Report,
  watched: Report? = none,  // the match that the user chose to watch
  form: Form? = none,       // the favourite's
}

// The match that's printed and filmed.
pub fn Season.featured(self) -> read Report { @watched else @highlight }

// Where the favourite is in the featured match.
pub fn Season.starred_garden(self) -> Int? { (try @form).matches[@featured().number - 1].garden }

// Those who are level on points and wins share a position.
pub fn Season.position(self, row: Standing) -> Int {
  1 + @league.count(other => (other.points, other.won) > (row.points, row.won))
}

spec fn is_ranked(league: [Standing]) -> Bool {
  every at in 1..league.size {
    (league[at - 1].points, league[at - 1].won) >= (league[at].points, league[at].won)
  }
}

fn rank(edit league: List<Standing>) {
  claim is_permutation(league, old league)
  claim is_ranked(league)

  league.sort_by(standing => (-standing.points, -standing.won))
}

pub fn play_season(
  entrants: [Entrant],
  seed: Int,
  storms: Int,
  viewer: Viewing = Viewing {},
) -> Season {
  require entrants.size >= 1 and storms >= 1
  claim is_ranked(result.league)

  // The highlight is one of the matches that were played, and none of them had more lead changes.
  claim result.matches == play.play.calls.size
  claim any play.play(_, _) returned game { identical(game, result.highlight.game) }
  claim every play.play(_, _) returned game {
    laws.lead_change_count(game.frames) <= laws.lead_change_count(result.highlight.game.frames)
  }

  // A watched match is just as it was played.
  claim if result.watched is some(chosen) {
    any play.play(_, _) returned game { identical(game, chosen.game) }
  }

  var league = entrants.map(entrant => Standing { entrant }), shortlist = Shortlist {}
  var scrapbook = Scrapbook {}
  for_each_fixture(seed, storms, entrants.size, (conditions, lineup) => {
    game = play.play(conditions, lineup.map(entrant => entrants[entrant]))
    report = Report(shortlist.counts.size + 1, game)
    for garden, entrant in lineup { league[entrant].record(report, garden) }
    scrapbook.offer(viewer, report, lineup)
    shortlist.offer(report)
  })

  // The shortlist has heard of every match.
  prove every play.play(_, _) returned game {
    shortlist.counts.has(laws.lead_change_count(game.frames))
  }

  rank(edit league)
  highlight = shortlist.best else panic("a season has at least one match")
  Scrapbook { matches, watched } = take scrapbook
  Season {
    storms,
    matches: shortlist.counts.size,
    league,
    highlight,
    watched,
    form: viewer.favourite.map(at => Form { entrant: entrants[at], matches }),
  }
}
