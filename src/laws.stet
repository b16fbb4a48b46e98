// The laws of the game, as a referee would apply them to the record of a match. None of this runs:
// `play` is proved to keep them.
import ./ground { Garden, Segment }
import ./habits { Entrant }
import ./neighbour { Decision, Neighbour, View }
import ./play { Conditions, Match, Outing }
import ./washing { Item }
import ./weather { Storm }

// Everyone begins in their deckchair, with a line of dry washing and no points.
pub spec fn is_fair_start(gardens: [Garden], frame: [Neighbour]) -> Bool {
  frame.size == gardens.size and every index, garden in gardens {
    player = frame[index]
    player.activity == :sitting
      and player.spot == garden.deckchair
      and player.items.size == garden.pegs.size
      and every peg, item in player.items {
        item.kind == garden.pegs[peg].kind
          and item.place == :line
          and not item.is_wet
          and item.points == 0
      }
  }
}

// What one moment does to an item, given whether the rain has reached its peg.
spec fn is_item_scored(before: Item, after: Item, is_raining: Bool) -> Bool {
  gets_wet = after.place == :pool or (is_raining and after.place != :indoors)
  earned = if after.place == :line { after.kind.rate } else { 0 }
  after.kind == before.kind
    and after.is_wet == (before.is_wet or gets_wet)
    and after.points == (if after.is_wet { 0 } else { before.points + earned })
    and (after.place != :line or before.place == :line)
    and (before.place != :indoors or after == before)
}

pub spec fn is_wash_scored(before: [Item], after: [Item], soakings: [Int], now: Int) -> Bool {
  before.size == soakings.size
    and after.size == soakings.size
    and every peg, soaking in soakings { is_item_scored(before[peg], after[peg], now >= soaking) }
}

// Every garden has had this moment, and its own rain.
pub spec fn is_moment_scored(
  storm: Storm,
  before: [Neighbour],
  after: [Neighbour],
  now: Int,
) -> Bool {
  before.size == storm.exposures.size
    and after.size == storm.exposures.size
    and every index, exposure in storm.exposures {
      is_wash_scored(before[index].items, after[index].items, exposure.soakings, now)
    }
}

pub spec fn is_match_scored(game: Match) -> Bool {
  game.frames.first() is some(start)
    and is_fair_start(game.conditions.gardens, start)
    and every now in 1..game.frames.size {
      is_moment_scored(game.conditions.storm, game.frames[now - 1], game.frames[now], now)
    }
}

// `history` has one item at each moment of a match that was scored by those laws.
pub spec fn is_history_scored(history: [Item]) -> Bool {
  history.first() is some(first)
    and not first.is_wet
    and first.points == 0
    and every now in 1..history.size {
      is_item_scored(history[now - 1], history[now], true)
        or is_item_scored(history[now - 1], history[now], false)
    }
}

// All that an item had earned by this moment, whether or not it got to keep it.
pub spec fn earned_by(history: [Item], now: Int) -> Int {
  if not (0 < now < history.size) { return 0 }
  item = history[now]
  earned_by(history, now - 1)
    + if item.place == :line and not item.is_wet { item.kind.rate } else { 0 }
}

// Whether a sheet is on a line somewhere between these two spots.
pub spec fn is_hidden(gardens: [Garden], frame: [Neighbour], gaze: Segment) -> Bool {
  opaque
  any index, garden in gardens {
    index < frame.size and any peg, item in frame[index].items {
      item.kind == :sheet
        and item.place == :line
        and peg < garden.pegs.size
        and ground.meets(gaze, garden.pegs[peg].span)
    }
  }
}

// The view has all that can be seen and felt from where this neighbour stands, and nothing else.
pub spec fn is_true_view(
  view: View,
  me: Int,
  conditions: Conditions,
  frame: [Neighbour],
  now: Int,
) -> Bool {
  if not (0 <= me < frame.size and me < conditions.storm.exposures.size) { return false }
  looker = frame[me]
  armful = looker.items.filter(item => item.place == :arms).sum(item => item.kind.bulk)
  if view.seconds != now / 10 or view.drops != conditions.storm.exposures[me].landed_by(now) {
    return false
  }

  if armful > neighbour.eye_level { return view.clouds == 0 and view.runners.is_empty() }
  conditions.storm.is_sky(view.clouds, looker.spot.x, now)
    and (every at in 1..view.runners.size { view.runners[at - 1] < view.runners[at] })
    and (every seen in view.runners { 0 <= seen < frame.size })
    and every other, them in frame {
      gaze = Segment { from: looker.spot, to: them.spot }
      is_runner = other != me and them.activity is :bluffing | :fetching | :carrying
      view.runners.has(other) == (is_runner and not is_hidden(conditions.gardens, frame, gaze))
    }
}

// This is what a neighbour decides in a moment, by their own habit and their own view of the frame
// before it.
pub spec fn is_own_decision(
  decision: Decision?,
  me: Int,
  conditions: Conditions,
  players: [Entrant],
  before: [Neighbour],
  now: Int,
) -> Bool {
  opaque
  if not (0 <= me < before.size and me < players.size) { return false }
  if not before[me].activity.is_watching { return decision is none }
  any view: View {
    is_true_view(view, me, conditions, before, now)
      and before[me].would_decide(decision, players[me].habit, players, view)
  }
}

// The outings that are recorded for this moment are everyone's own decisions, and none is left out.
pub spec fn is_moment_decided(
  conditions: Conditions,
  players: [Entrant],
  before: [Neighbour],
  outings: [Outing],
  now: Int,
) -> Bool {
  (every outing in outings {
    if outing.moment == now {
      is_own_decision(outing.decision, outing.garden, conditions, players, before, now)
    }
  })
    and every garden in 0..before.size {
      is_own_decision(none, garden, conditions, players, before, now)
        or outings.any(outing => outing.garden == garden and outing.moment == now)
    }
}

// What a decision, or the lack of one, does to whoever made it.
pub spec fn is_acted_on(decision: Decision?, before: Neighbour, after: Neighbour) -> Bool {
  opaque
  if decision is some(made) {
    return after.activity == if made.is_bluff { :bluffing } else { :startled }
  }

  match before.activity {
    :sitting => after.activity == :sitting and after.spot == before.spot
    :bluffing | :sauntering_back => after.activity.is_watching or before.is_blind()
    else => not after.activity.is_watching
  }
}

// Those who have an outing in this moment set off, nobody else does, and nobody turns back.
pub spec fn is_moment_acted_on(
  before: [Neighbour],
  after: [Neighbour],
  outings: [Outing],
  now: Int,
) -> Bool {
  before.size == after.size
    and (every outing in outings {
      if outing.moment == now {
        0 <= outing.garden < before.size
          and is_acted_on(outing.decision, before[outing.garden], after[outing.garden])
      }
    })
    and every garden in 0..before.size {
      is_acted_on(none, before[garden], after[garden])
        or outings.any(outing => outing.garden == garden and outing.moment == now)
    }
}

pub spec fn points_of(player: Neighbour) -> Int { player.items.sum(item => item.points) }

pub spec fn is_ahead(frame: [Neighbour], garden: Int) -> Bool {
  0 <= garden < frame.size and every other, them in frame {
    other == garden or points_of(them) < points_of(frame[garden])
  }
}

pub spec fn leader_of(frame: [Neighbour]) -> Int? {
  claim if result is some(garden) { is_ahead(frame, garden) }
  claim every garden in 0..frame.size {
    if is_ahead(frame, garden) { result is not none }
  }

  range_list(0, frame.size).find_where(garden => is_ahead(frame, garden))
}

// The last garden to have been ahead outright before this moment.
pub spec fn lead_holder(leaders: [Int?], now: Int) -> Int? {
  if 0 < now <= leaders.size { leaders[now - 1] else lead_holder(leaders, now - 1) } else { none }
}

pub spec fn is_lead_change(leaders: [Int?], now: Int) -> Bool {
  0 <= now < leaders.size
    and leaders[now] is some(leader)
    and lead_holder(leaders, now) is some(holder)
    and leader != holder
}

pub spec fn lead_change_count(frames: [List<Neighbour>]) -> Int {
  opaque
  leaders = frames.map(frame => leader_of(frame))
  range_list(0, leaders.size).count(now => is_lead_change(leaders, now))
}
