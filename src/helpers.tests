import random
import ./habits { Entrant }
import ./play { Conditions, Match }

pub fn conditions_for(seed: Int, garden_count: Size) -> Conditions {
  var rng = random.new(seed)
  Conditions(edit rng, garden_count)
}

// The players are named P0, P1 and so on, from the upwind end.
pub fn players_with(rules: [Str]) -> List<Entrant> {
  List.filled_by(rules.size, index => habits.parse_entrant("P{index}: {rules[index]}"))
}

// A field with every kind of trigger and manner in it.
pub fn mixed_players() -> List<Entrant> {
  players_with([
    "bluff when clouds 4, run when drops 2",
    "run when runners 1",
    "run when runners 2 or drops 3",
    "run carefully when clouds 7",
    "run when seconds 14 and runners 1",
  ])
}

pub fn mixed_match(seed: Int) -> Match { play.play(conditions_for(seed, 5), mixed_players()) }
