// The league: what each neighbour has done so far, and the order that it puts them in.
import ./habits { Entrant }
import ./laws
import ./report { Report }
import ./washing

pub data Standing {
  entrant: Entrant,
  played: Int = 0,
  won: Int = 0,
  soaked: Int = 0,  // items that the rain got
  splashes: Int = 0,
  stampedes: Int = 0,  // that they started
  points: Int = 0,
}

pub fn Standing.record(edit self, report: Report, garden: Int) {
  spec frames = report.game.frames
  claim @entrant == old @entrant and @played == old @played + 1
  claim frames.last() is some(full_time)
    and 0 <= garden < full_time.size
    and @points == old @points + laws.points_of(full_time[garden])
    and @won == old @won + Int(laws.is_ahead(full_time, garden))
    and @soaked
      == old @soaked + full_time[garden].items.count(item => item.is_wet and item.place != :pool)

  // It isn't a stampede unless somebody followed.
  claim @stampedes
    == old @stampedes + Int(
      report.stampede is some(found)
        and found.start.garden == garden
        and not found.followers.is_empty()
    )

  game = report.game
  items = game.frames[game.whistle()][garden].items
  @played += 1
  @points += washing.score(items)
  @soaked += items.count(item => item.is_wet and item.place != :pool)
  if game.leader(game.whistle()) == garden { @won += 1 }
  for moment in 0..=game.whistle() {
    if game.is_splash(garden, moment) { @splashes += 1 }
  }

  if report.follower_count() > 0 and report.stampede?.start.garden == garden { @stampedes += 1 }
}

// Those who are level on points and wins share a position.
pub fn Standing.position_in(self, league: [Standing]) -> Int {
  1 + league.count(other => (other.points, other.won) > (@points, @won))
}

pub spec fn is_ranked(league: [Standing]) -> Bool {
  every at in 1..league.size {
    (league[at - 1].points, league[at - 1].won) >= (league[at].points, league[at].won)
  }
}

pub fn rank(edit league: List<Standing>) {
  claim is_permutation(league, old league)
  claim is_ranked(league)

  league.sort_by(standing => (-standing.points, -standing.won))
}
