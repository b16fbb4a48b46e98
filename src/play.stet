// One match, played out and recorded. The scores and the replay both come from this one record.
import random
import ./ground { Garden }
import ./habits { Entrant }
import ./neighbour { Decision, Neighbour }
import ./sight
import ./washing
import ./weather { Storm }

// Everything about a match except who plays where.
pub data Conditions { gardens: List<Garden>, storm: Storm }

pub fn Conditions.new(edit rng: random.Rng, garden_count: Size) -> Conditions {
  var ground_rng = random.new(rng.next()), sky_rng = random.new(rng.next())
  gardens = ground.lay_out(edit ground_rng, garden_count)
  Conditions { storm: weather.brew(edit sky_rng, gardens), gardens }
}

// Someone getting out of their deckchair.
pub data Outing { garden: Int, moment: Int, decision: Decision }

pub data Match {
  conditions: Conditions,
  players: List<Entrant>,         // by garden
  frames: List<List<Neighbour>>,  // by moment, and then by garden
  outings: List<Outing>,          // in order of time
}

pub fn play(conditions: Conditions, take players: List<Entrant>) -> Match {
  require players.size == conditions.gardens.size

  var neighbours = conditions.gardens.map(garden => Neighbour(garden))
  var frames: List<List<Neighbour>> = [neighbours], outings = List<Outing>()
  for now in 1..=conditions.storm.whistle {
    // Everyone looks at the last frame, so nobody gains by the order in which they move.
    before = frames[now - 1]
    sheets = sight.hanging_sheets(conditions.gardens, before)
    for index, garden in conditions.gardens {
      view = sight.look(index, before, sheets, garden, conditions.storm, now)
      edit player = neighbours[index]
      if player.act(players[index].habit, neighbour.routes_of(garden), view) is some(decision) {
        outings.push(Outing { garden: index, moment: now, decision })
      }

      if player.spot.is_in(garden.pool) and not before[index].spot.is_in(garden.pool) {
        player.fall_in(garden.pool)
      }

      for peg, soaking in conditions.storm.exposures[index].soakings {
        player.items[peg].pass_moment(now >= soaking)
      }
    }

    frames.push(neighbours)
  }

  Match { conditions, players, frames, outings }
}

pub fn Match.whistle(self) -> Int { @frames.size - 1 }

pub fn Match.scores(self, moment: Int) -> List<Int> {
  @frames[moment].map(player => washing.score(player.items))
}

// Whether this is the moment at which someone went into their pool.
pub fn Match.is_splash(self, garden: Int, moment: Int) -> Bool {
  moment > 0
    and @frames[moment][garden].activity == :floundering
    and @frames[moment - 1][garden].activity != :floundering
}

// Returns the garden that's ahead of all the others, if one is.
pub fn outright_leader(scores: [Int]) -> Int? {
  claim every garden in 0..scores.size {
    (result == garden)
      == every other in 0..scores.size { other == garden or scores[other] < scores[garden] }
  }

  best = try scores.find_max_by(score => score)
  for other, score in scores {
    if other != best and score == scores[best] { return none }
  }

  best
}

pub data LeadChange { moment: Int, from: Int, to: Int }

// The first to pull ahead hasn't taken the lead from anyone, and drawing level doesn't take it.
fn lead_changes_in(leaders: [Int?]) -> List<LeadChange> {
  var changes = List<LeadChange>(), holder: Int? = none
  for moment, leader in leaders {
    to = leader else continue
    if holder is some(from) and from != to { changes.push(LeadChange { moment, from, to }) }
    holder = to
  }

  changes
}

pub fn Match.lead_changes(self) -> List<LeadChange> {
  lead_changes_in(List.filled_by(@frames.size, moment => outright_leader(@scores(moment))))
}
