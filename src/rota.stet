// Who has which garden when: every storm is played once for each way round the terrace.
import random
import ./play { Conditions }

// Says which place in a storm's draw has this garden on this turn.
fn occupant(count: Size, turn: Size, garden: Size) -> Size {
  require turn < count and garden < count
  claim result < count

  if garden + turn < count { garden + turn } else { garden + turn - count }
}

// Over a storm's turns, everyone has each garden exactly once.
pub proof fn everyone_has_every_garden(count: Size, place: Size, garden: Size, turn: Size) {
  require place < count and garden < count and turn < count

  claim (occupant(count, turn, garden) == place) == (turn == (place - garden).floor_mod(count))
}

// On each turn, everyone has exactly one garden.
pub proof fn everyone_plays_every_turn(count: Size, place: Size, garden: Size, turn: Size) {
  require place < count and garden < count and turn < count

  claim (occupant(count, turn, garden) == place) == (garden == (place - turn).floor_mod(count))
}

// Calls `visit` with each match's conditions, and the entrant in each of its gardens.
pub fn for_each_fixture(seed: Int, storms: Int, count: Size, visit: fn(Conditions, List<Int>)) {
  for storm in 0..storms {
    var rng = random.stream(seed, storm)
    conditions = Conditions(edit rng, count)

    // Taking turns keeps the same people side by side, so there's a new draw for each storm.
    var draw = List.filled_by(count, entrant => entrant)
    rng.shuffle(edit draw)
    for turn in 0..count {
      visit(conditions, List.filled_by(count, garden => draw[occupant(count, turn, garden)]))
    }
  }
}
