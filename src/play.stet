// One match, played out and recorded. The scores and the replay both come from this one record.
import random
import ./ground { Garden }
import ./habits { Entrant, Habit }
import ./laws
import ./neighbour { Decision, Neighbour, View }
import ./sight
import ./washing
import ./weather { Storm }

// Everything about a match except who plays where.
pub data Conditions { gardens: List<Garden>, storm: Storm }

pub fn Conditions.new(edit rng: random.Rng, garden_count: Size) -> Conditions {
  var ground_rng = random.new(rng.next()), sky_rng = random.new(rng.next())
  gardens = ground.lay_out(edit ground_rng, garden_count)
  Conditions { storm: weather.brew(edit sky_rng, gardens), gardens }
}

// Someone getting out of their deckchair.
pub data Outing { garden: Int, moment: Int, decision: Decision }

pub data Match {
  conditions: Conditions,
  players: List<Entrant>,         // by garden
  frames: List<List<Neighbour>>,  // by moment, and then by garden
  outings: List<Outing>,          // in order of time
}

// Plays one moment in one garden, and returns the decision if its owner set off.
fn play_garden(
  edit player: Neighbour,
  habit: Habit,
  garden: Garden,
  soakings: [Int],
  players: [Entrant],
  view: View,
  now: Int,
) -> Decision? {
  require player.items.size == soakings.size

  // They're shown their own pool, unless it's behind their armful.
  proved require view.pool == if player.is_blind() { none } else { garden.pool }
  claim laws.is_wash_scored(old player.items, player.items, soakings, now)
  claim (old player).would_decide(result, habit, players, view)
  claim laws.is_acted_on(result, old player, player)

  // Whoever steps into the pool falls, and nobody who can see it loses any washing to it.
  claim if (old player.spot).is_clear_of(garden.pool) and not player.spot.is_clear_of(garden.pool) {
    player.activity == :floundering and not player.is_blind()
  }

  claim if view.pool == garden.pool {
    every peg, item in player.items {
      (item.place == :pool) == ((old player.items)[peg].place == :pool)
    }
  }

  was_in_pool = player.spot.is_in(garden.pool)
  decision = player.act(habit, neighbour.routes_of(garden), players, view)
  if player.spot.is_in(garden.pool) and not was_in_pool { player.fall_in(garden.pool) }
  for peg, soaking in soakings { player.items[peg].pass_moment(now >= soaking) }
  decision
}

// Returns the next frame. Everyone looks at the last one, so nobody gains by the order in which
// they move.
fn play_moment(
  conditions: Conditions,
  players: [Entrant],
  before: [Neighbour],
  now: Int,
  edit outings: List<Outing>,
) -> List<Neighbour> {
  require conditions.storm.exposures.size == conditions.gardens.size
  proved require outings.all(outing => outing.moment < now)
  claim laws.is_moment_scored(conditions.storm, before, result, now)
  claim laws.is_moment_decided(conditions, players, before, outings, now)
  claim laws.is_moment_acted_on(before, result, outings, now)
  claim (old outings).is_prefix_of(outings)
  claim every at in (old outings).size..outings.size { outings[at].moment == now }

  var after = copy before
  sheets = sight.hanging_sheets(conditions.gardens, before)
  for index, garden in conditions.gardens {
    invariant every at in (old outings).size..outings.size {
      mover = outings[at].garden
      0 <= mover < index and laws.is_acted_on(outings[at].decision, before[mover], after[mover])
    }

    view = sight.look(index, before, sheets, garden, conditions.storm, now)
    prove if before[index].activity.is_watching {
      laws.is_true_view(view, index, conditions, before, now)
    }

    soakings = conditions.storm.exposures[index].soakings
    habit = players[index].habit
    decision = play_garden(edit after[index], habit, garden, soakings, players, view, now)
    if decision is some(made) {
      outings.push(Outing { garden: index, moment: now, decision: made })
    }
  }

  after
}

pub fn play(conditions: Conditions, take players: List<Entrant>) -> Match {
  require players.size == conditions.gardens.size and conditions.storm.whistle >= 0
  claim result.conditions == conditions and result.players == old players

  // The start is fair, and every item is scored for every moment from there to the whistle.
  claim result.frames.size == conditions.storm.whistle + 1
  claim laws.is_match_scored(result)

  // Everyone sets off just when their own rule fires on what they can see from where they stand.
  claim every at in 1..result.outings.size {
    result.outings[at - 1].moment <= result.outings[at].moment
  }

  claim result.outings.all(outing => 1 <= outing.moment < result.frames.size)
  claim every now in 1..result.frames.size {
    laws.is_moment_decided(conditions, result.players, result.frames[now - 1], result.outings, now)
  }

  // The outings that are recorded are the ones that happen.
  claim every now in 1..result.frames.size {
    laws.is_moment_acted_on(result.frames[now - 1], result.frames[now], result.outings, now)
  }

  var frames: List<List<Neighbour>> = [conditions.gardens.map(garden => Neighbour(garden))]
  var outings = List<Outing>()
  for now in 1..conditions.storm.whistle + 1 {
    frames.push(play_moment(conditions, players, frames[now - 1], now, edit outings))
  }

  Match { conditions, players, frames, outings }
}

pub fn Match.whistle(self) -> Int { @frames.size - 1 }

pub fn Match.scores(self, moment: Int) -> List<Int> {
  claim result == @frames[moment].map(player => laws.points_of(player))

  @frames[moment].map(player => washing.score(player.items))
}

// The outing on which this garden's owner went for their washing, and wasn't bluffing.
pub fn Match.real_run(self, garden: Int) -> Outing? {
  @outings.first_where(outing => outing.garden == garden and not outing.decision.is_bluff)
}

// Whether this is the moment at which someone went into their pool.
pub fn Match.is_splash(self, garden: Int, moment: Int) -> Bool {
  moment > 0
    and @frames[moment][garden].activity == :floundering
    and @frames[moment - 1][garden].activity != :floundering
}

// Returns the garden that's ahead of all the others, if one is.
fn outright_leader(scores: [Int]) -> Int? {
  claim every garden in 0..scores.size {
    (result == garden)
      == every other in 0..scores.size { other == garden or scores[other] < scores[garden] }
  }

  best = try scores.find_max_by(score => score)
  for other, score in scores {
    if other != best and score == scores[best] { return none }
  }

  best
}

pub data LeadChange { moment: Int, from: Int, to: Int }

// The first to pull ahead hasn't taken the lead from anyone, and drawing level doesn't take it.
fn lead_changes_in(leaders: [Int?]) -> List<LeadChange> {
  claim result.size == range_list(0, leaders.size).count(now => laws.is_lead_change(leaders, now))
  claim every change in result {
    laws.is_lead_change(leaders, change.moment)
      and laws.lead_holder(leaders, change.moment) == change.from
      and laws.lead_holder(leaders, change.moment + 1) == change.to
  }

  var changes = List<LeadChange>(), holder: Int? = none
  for moment, leader in leaders {
    invariant holder == laws.lead_holder(leaders, moment)

    to = leader else continue
    if holder is some(from) and from != to { changes.push(LeadChange { moment, from, to }) }
    holder = to
  }

  changes
}

pub fn Match.leader(self, moment: Int) -> Int? {
  claim result == laws.leader_of(@frames[moment])

  leader = outright_leader(@scores(moment))
  prove if leader is some(garden) { laws.is_ahead(@frames[moment], garden) }

  leader
}

pub fn Match.lead_changes(self) -> List<LeadChange> {
  claim result.size == laws.lead_change_count(@frames)

  leaders = List.filled_by(@frames.size, moment => @leader(moment))
  prove leaders == @frames.map(frame => laws.leader_of(frame))
  lead_changes_in(leaders)
}
