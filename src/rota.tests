type Few = Int where 1 <= it <= 4

test "everyone has every garden once in each storm, and the storm is the same each time" (
  seed: Int,
  storms: Few,
  count: Few,
) {
  var fixtures = List<(Conditions, List<Int>)>()
  for_each_fixture(seed, storms, count, (conditions, lineup) => fixtures.push((conditions, lineup)))
  everyone = List.filled_by(count, entrant => entrant)
  expect fixtures.size == storms * count
  for turns in fixtures.chunks(count) {
    expect turns.all(turn => turn.0 == turns[0].0 and turn.1.sorted() == everyone)
    for garden in 0..count {
      expect turns.map(turn => turn.1[garden]).sorted() == everyone
    }
  }

  if storms > 1 { expect fixtures[0].0 != fixtures[count].0 }
}

test "entering a neighbour changes neither the storms nor the other gardens" (seed: Int) {
  var days = List<Conditions>()
  for count in [3, 4] {
    for_each_fixture(seed, 2, count, (conditions, _) => days.push(conditions))
  }

  for (short, long) in [(days[0], days[6]), (days[3], days[10])] {
    expect short.gardens == long.gardens[..3] and short.storm.exposures == long.storm.exposures[..3]
    expect every now in 0..=short.storm.whistle {
      short.storm.darkness(0, now) == long.storm.darkness(0, now)
    }
  }
}

test "who lives next to whom is drawn again for each storm" {
  var pairs = Set<(Int, Int)>()
  for_each_fixture(1, 12, 4, (_, lineup) => { _ = pairs.add((lineup[0], lineup[1])) })
  expect pairs.size == 4 * 3
}
