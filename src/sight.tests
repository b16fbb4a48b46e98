import random
import ./ground { Peg }
import ./washing { Kind }

// Three neighbours in a row, each with one item hanging between them and the next.
data Row { gardens: List<Garden>, neighbours: List<Neighbour> }

fn row(kind: Kind) -> Row {
  var rng = random.new(1)
  var gardens = ground.lay_out(edit rng, 3)
  for edit garden in gardens {
    x = garden.left + 100
    garden.deckchair = Spot { x: x - 50, y: 200 }
    span = Segment { from: Spot { x, y: 180 }, to: Spot { x, y: 220 } }
    garden.pegs = [Peg { kind, span }]
  }

  var neighbours = gardens.map(garden => Neighbour(garden))
  neighbours[1].activity = :fetching
  neighbours[2].activity = :bluffing
  Row { gardens, neighbours }
}

fn Row.first_view(self, now: Int) -> View {
  var rng = random.new(1)
  sheets = hanging_sheets(@gardens, @neighbours)
  look(0, @neighbours, sheets, @gardens[0], weather.brew(edit rng, @gardens), now)
}

test "each has the cloud over their own head, and the drops that land on it" {
  terrace = row(:sock)
  storm = Storm {
    wind: 20,
    clouds: [weather.Cloud { arrives: 10, leaves: 15, darkness: 6 }],
    downpour: 90,
    exposures: [
      weather.Exposure { drops: [5, 12], pigeon: none, soakings: [] },
      weather.Exposure { drops: [], pigeon: none, soakings: [] },
      weather.Exposure { drops: [30], pigeon: 21, soakings: [] },
    ],
    whistle: 99,
  }

  (now, clouds, drops) = each(
    (11, [0, 0, 0], [1, 0, 0]),
    (12, [6, 0, 0], [2, 0, 0]),
    (21, [0, 6, 0], [2, 0, 1]),
    (30, [0, 0, 6], [2, 0, 2]),
  )

  for me, garden in terrace.gardens {
    view = look(me, terrace.neighbours, [], garden, storm, now)
    expect (view.clouds, view.drops) == (clouds[me], drops[me])
  }
}

test "each sheet that comes down lets the alarm be seen from further off" {
  var terrace = row(:sheet)
  expect terrace.first_view(0).runners == []
  terrace.neighbours[0].items[0].snatch()
  expect terrace.first_view(0).runners == [1]
  terrace.neighbours[1].items[0].snatch()
  expect terrace.first_view(0).runners == [1, 2]
}

test "smaller washing hides nobody" {
  expect row(each(Kind.shirt, Kind.pants, Kind.sock)).first_view(0).runners == [1, 2]
}

test "a wet sheet is as hard to see through as a dry one" {
  var terrace = row(:sheet)
  terrace.neighbours[0].items[0].pass_moment(true)
  expect terrace.first_view(0).runners == []
}

test "a tall armful hides the pool, but the drops can still be felt" {
  var terrace = row(:sock)
  expect terrace.first_view(400).pool == terrace.gardens[0].pool
  span = terrace.gardens[0].pegs[0].span
  terrace.gardens[0].pegs = washing.wash.map(kind => Peg { kind, span })
  terrace.neighbours[0] = Neighbour(terrace.gardens[0])
  for edit item in terrace.neighbours[0].items { item.snatch() }
  view = terrace.first_view(400)
  expect view == View { drops: view.drops, seconds: 40 } and view.drops > 0
}
