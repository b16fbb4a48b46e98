// What can be seen from where someone stands.
import ./ground { Garden, Segment, Spot }
import ./neighbour { Neighbour, View }
import ./weather { Storm }

// A sheet is in the way for as long as it's on the line, wet or dry. Nothing else is big enough.
pub fn hanging_sheets(gardens: [Garden], neighbours: [Neighbour]) -> List<Segment> {
  require neighbours.size == gardens.size
  require every index in 0..gardens.size {
    neighbours[index].items.size == gardens[index].pegs.size
  }

  // No hanging sheet is overlooked.
  claim every index in 0..gardens.size {
    every at, item in neighbours[index].items {
      if item.kind == :sheet and item.place == :line { result.has(gardens[index].pegs[at].span) }
    }
  }

  var sheets = List<Segment>()
  for index, garden in gardens {
    for at, item in neighbours[index].items {
      if item.kind == :sheet and item.place == :line { sheets.push(garden.pegs[at].span) }
    }
  }

  sheets
}

fn can_see(eye: Spot, other: Spot, sheets: [Segment]) -> Bool {
  claim result == every sheet in sheets { not Segment { from: eye, to: other }.crosses(sheet) }

  not sheets.any(sheet => Segment { from: eye, to: other }.crosses(sheet))
}

fn runners_seen(me: Size, neighbours: [Neighbour], sheets: [Segment]) -> List<Int> {
  require me < neighbours.size
  claim every seen in result { 0 <= seen < neighbours.size }
  claim every other in 0..neighbours.size {
    result.has(other)
      == (other != me
        and neighbours[other].activity.is_alarming
        and can_see(neighbours[me].spot, neighbours[other].spot, sheets))
  }

  var seen = List<Int>()
  for other, them in neighbours {
    if other != me
        and them.activity.is_alarming
        and can_see(neighbours[me].spot, them.spot, sheets) {
      seen.push(other)
    }
  }

  seen
}

pub fn look(
  me: Size,
  neighbours: [Neighbour],
  sheets: [Segment],
  garden: Garden,
  storm: Storm,
  now: Int,
) -> View {
  require me < neighbours.size

  // Nobody is alarmed by someone who's behind a sheet.
  claim every seen in result.runners {
    0 <= seen < neighbours.size and can_see(neighbours[me].spot, neighbours[seen].spot, sheets)
  }

  // A tall armful hides the sky, the neighbours and the pool.
  claim if neighbours[me].is_blind() {
    result.clouds == 0 and result.runners.is_empty() and result.pool is none
  } else {
    result.pool == garden.pool
  }

  looker = neighbours[me]
  felt = View {
    drops: storm.exposures[me].drops_felt(now),
    seconds: now / weather.moments_per_second,
  }

  if looker.is_blind() { return felt }
  View {
    ..felt,
    clouds: storm.darkness(looker.spot.x, now),
    runners: if looker.activity.is_watching { runners_seen(me, neighbours, sheets) } else { [] },
    pool: garden.pool,
  }
}
