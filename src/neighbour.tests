import random
import ./helpers

fn garden_for(seed: Int) -> Garden {
  var rng = random.new(seed)
  ground.lay_out(edit rng, 1)[0]
}

fn habit(text: Str) -> Habit { habits.parse_entrant("Gran: {text}").habit }

const players: List<Entrant> = helpers.mixed_players()

// Returns the neighbour after each moment of a long time in which the view doesn't change.
fn lived(garden: Garden, text: Str, view: View) -> List<Neighbour> {
  var gran = Neighbour(garden), states = List<Neighbour>()
  for _ in 0..200 {
    _ = gran.act(habit(text), routes_of(garden), players, view)
    states.push(gran)
  }

  states
}

fn activities(states: [Neighbour]) -> List<Activity> {
  var list = states.map(state => state.activity)
  list.dedup()
  list
}

test "nobody stirs until their rule fires" {
  states = lived(garden_for(1), "run when drops 2", View { drops: 1, clouds: 9, runners: [1, 2] })
  expect activities(states) == [:sitting]
}

test "a runner takes everything in one blinding armful, and goes round a pool in view" (seed: Int) {
  garden = garden_for(seed)
  states = lived(garden, "run when drops 1", View { drops: 1, pool: garden.pool })
  expect activities(states) == [:startled, :fetching, :carrying, :indoors]
  expect states.any(state => state.is_blind())
  expect not states.any(state => state.spot.is_in(garden.pool))
  expect states[199].items.all(item => item.place == :indoors)
}

test "a careful neighbour makes two trips, and can always see" (seed: Int) {
  garden = garden_for(seed)
  states = lived(garden, "run carefully when drops 1", View { drops: 1, pool: garden.pool })
  expect activities(states) == [:startled, :fetching, :carrying, :fetching, :carrying, :indoors]
  expect not states.any(state => state.is_blind() or state.spot.is_in(garden.pool))
  expect states.all(state => 0 <= state.spot.x < ground.garden_width)
}

test "wherever the pool is left, someone who can see it gets round it and home" {
  var garden = garden_for(each(0..6))
  entry = habit(each("run when drops 1", "run carefully when drops 1"))
  for x in 84..=150 {
    for y in 42..=58 {
      garden.pool = Spot { x, y }
      var gran = Neighbour(garden), moments = 0
      while gran.activity != :indoors {
        _ = gran.act(entry, routes_of(garden), players, View { drops: 1, pool: garden.pool })
        moments += 1
        expect moments < 150 and not gran.spot.is_in(garden.pool)
      }
    }
  }
}

test "being careful is slower" (seed: Int) {
  garden = garden_for(seed)
  view = View { drops: 1, pool: garden.pool }
  hasty = lived(garden, "run when drops 1", view)
  careful = lived(garden, "run carefully when drops 1", view)
  expect hasty.count(state => state.items[0].place == :line)
    < careful.count(state => state.items[0].place == :line)
}

test "wet washing is fetched too" {
  garden = garden_for(1)
  var gran = Neighbour(garden)
  for edit item in gran.items { item.pass_moment(true) }
  entry = habit(each("run when drops 1", "run carefully when drops 1"))
  for _ in 0..200 {
    _ = gran.act(entry, routes_of(garden), players, View { drops: 1, pool: garden.pool })
  }

  expect gran.activity == :indoors and gran.items.all(item => item.place == :indoors)
}

test "a fall costs time" {
  garden = garden_for(1)
  var gran = Neighbour(garden)
  gran.fall_in(garden.pool)
  for _ in 0..floundering_time {
    _ = gran.act(habit("run when drops 1"), routes_of(garden), players, View { pool: garden.pool })
    expect gran.activity == :floundering and gran.spot == garden.pool
  }
}

test "a bluffer strolls out once, and touches nothing" {
  states = lived(garden_for(1), "bluff when clouds 3, run when drops 1", View { clouds: 3 })
  expect activities(states) == [:bluffing, :sauntering_back, :sitting]
  expect states[199].items.all(item => item.place == :line)
}

test "only someone who needed the runners has followed them" {
  rule = habit("run when runners 2 or drops 1").run
  expect decide(rule, players, View { runners: [4] }, false) is none
  expect decide(rule, players, View { runners: [1, 4] }, false)?.followed == [1, 4]
  expect decide(rule, players, View { runners: [1, 4], drops: 1 }, false)?.followed == []
}

test "someone who waits for a neighbour has followed them, and not the others in sight" {
  rule = Rule { parts: [[:runs("P1"), :runs("P3")], [:runs("P4")], [:at_least(:drops, 1)]] }
  expect decide(rule, players, View { runners: [0, 1, 2] }, false) is none
  expect decide(rule, players, View { runners: [1, 2, 4] }, false)?.followed == [4]
  expect decide(rule, players, View { runners: [0, 1, 3, 4] }, false)?.followed == [1, 3]
  expect decide(rule, players, View { runners: [4], drops: 1 }, false)?.followed == []
}

test "a part that counts more runners than it names has followed them all" {
  rule = Rule { parts: [[:runs("P1"), :at_least(:runners, 2)]] }
  expect decide(rule, players, View { runners: [0, 2] }, false) is none
  expect decide(rule, players, View { runners: [0, 1] }, false)?.followed == [0, 1]
}

type Player = Int where 0 <= it < 5
type Count = Int where 1 <= it <= 5

test "names that are enough for every count are all that's followed" (
  copied: List<Player>,
  count: Count,
  other_count: Count?,
  bystanders: List<Player>,
  is_bluff: Bool,
) {
  counts = [count, other_count else count]
  part = counts.map(level => Trigger.at_least(:runners, level))
    + copied.map(garden => Trigger.runs("P{garden}"))
  named = Set.of(copied.map(garden => Int(garden))).keys().sorted()
  runners = Set.of(named + bystanders.map(garden => Int(garden))).keys().sorted()
  followed = decide(Rule { parts: [part] }, players, View { runners }, is_bluff)?.followed
  if counts.all(level => level <= named.size) {
    expect followed == named
  } else if counts.all(level => level <= runners.size) {
    expect followed == runners
  } else {
    expect followed is none
  }
}

test "a fall spills the top of the armful and no more" {
  var items = washing.wash.map(kind => Item(kind))
  for edit item in items { item.snatch() }
  var gran = Neighbour { spot: Spot { x: 0, y: 0 }, items }
  gran.fall_in(Spot { x: 5, y: 5 })
  expect gran.items.map(item => item.place) == [:arms, :arms, :arms, :pool, :pool, :pool]
}
