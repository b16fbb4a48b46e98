// What can be seen from where someone stands.
import ./ground { Garden, Segment, Spot }
import ./laws
import ./neighbour { Neighbour, View }
import ./weather { Storm }

// A sheet is in the way for as long as it's on the line, wet or dry. Nothing else is big enough.
pub fn hanging_sheets(gardens: [Garden], neighbours: [Neighbour]) -> List<Segment> {
  require neighbours.size == gardens.size
  require every index in 0..gardens.size {
    neighbours[index].items.size == gardens[index].pegs.size
  }

  // No hanging sheet is overlooked.
  claim every index in 0..gardens.size {
    every at, item in neighbours[index].items {
      if item.kind == :sheet and item.place == :line { result.has(gardens[index].pegs[at].span) }
    }
  }

  // Nothing else is in the way, so a sheet that's been snatched down hides nobody.
  claim every sheet in result {
    any index in 0..gardens.size {
      any at, item in neighbours[index].items {
        item.kind == :sheet and item.place == :line and gardens[index].pegs[at].span == sheet
      }
    }
  }

  claim every gaze: Segment {
    laws.is_hidden(gardens, neighbours, gaze) == result.any(sheet => ground.meets(gaze, sheet))
  }

  var sheets = List<Segment>()
  sheets.reserve(2 * gardens.size)  // A wash has two.
  for index, garden in gardens {
    for at, item in neighbours[index].items {
      if item.kind == :sheet and item.place == :line { sheets.push(garden.pegs[at].span) }
    }
  }

  sheets
}

spec fn is_in_sight(eye: Spot, other: Spot, sheets: [Segment]) -> Bool {
  not sheets.any(sheet => ground.meets(Segment { from: eye, to: other }, sheet))
}

fn can_see(eye: Spot, other: Spot, sheets: [Segment]) -> Bool {
  claim result == is_in_sight(eye, other, sheets)

  not sheets.any(sheet => Segment { from: eye, to: other }.crosses(sheet))
}

fn runners_seen(me: Size, neighbours: [Neighbour], sheets: [Segment]) -> List<Int> {
  require me < neighbours.size
  claim every seen in result { 0 <= seen < neighbours.size }
  claim every other in 0..neighbours.size {
    result.has(other)
      == (other != me
        and neighbours[other].activity.is_alarming
        and is_in_sight(neighbours[me].spot, neighbours[other].spot, sheets))
  }

  // Nobody is counted twice.
  claim every at in 1..result.size { result[at - 1] < result[at] }

  var seen = List<Int>()
  for other, them in neighbours {
    if other != me
        and them.activity.is_alarming
        and can_see(neighbours[me].spot, them.spot, sheets) {
      seen.push(other)
    }
  }

  seen
}

pub fn look(
  me: Size,
  neighbours: [Neighbour],
  sheets: [Segment],
  garden: Garden,
  storm: Storm,
  now: Int,
) -> View {
  require me < neighbours.size

  // Nobody is alarmed by someone who's behind a sheet.
  claim every seen in result.runners {
    0 <= seen < neighbours.size and is_in_sight(neighbours[me].spot, neighbours[seen].spot, sheets)
  }

  // A tall armful hides the sky, the neighbours and the pool.
  claim if neighbours[me].is_blind() {
    result.clouds == 0 and result.runners.is_empty() and result.pool is none
  } else {
    result.pool == garden.pool
  }

  // They see the cloud over their own head, and feel the drops that land on it.
  claim if not neighbours[me].is_blind() { storm.is_sky(result.clouds, neighbours[me].spot.x, now) }

  claim result.drops == storm.exposures[me].landed_by(now)
  claim result.seconds == now / 10

  // Someone who's still making up their mind misses no runner who's in sight, and counts each once.
  claim if neighbours[me].activity.is_watching and not neighbours[me].is_blind() {
    every other, them in neighbours {
      result.runners.has(other)
        == (other != me
          and them.activity.is_alarming
          and is_in_sight(neighbours[me].spot, them.spot, sheets))
    }
  }

  claim every at in 1..result.runners.size { result.runners[at - 1] < result.runners[at] }

  looker = neighbours[me]
  felt = View {
    drops: storm.exposures[me].drops_felt(now),
    seconds: now / weather.moments_per_second,
  }

  if looker.is_blind() { return felt }
  View {
    ..felt,
    clouds: storm.darkness(looker.spot.x, now),
    runners: if looker.activity.is_watching { runners_seen(me, neighbours, sheets) } else { [] },
    pool: garden.pool,
  }
}
