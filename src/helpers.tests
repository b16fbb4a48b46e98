import random
import ./film { Film }
import ./habits { Entrant }
import ./league { Standing }
import ./play { Conditions, Match }
import ./report { Report }
import ./season { Season }

pub fn conditions_for(seed: Int, garden_count: Size) -> Conditions {
  var rng = random.new(seed)
  Conditions(edit rng, garden_count)
}

// The players are named P0, P1 and so on, from the upwind end.
pub fn players_with(rules: [Str]) -> List<Entrant> {
  List.filled_by(rules.size, index => habits.parse_entrant("P{index}: {rules[index]}"))
}

// A field with every kind of trigger and manner in it.
pub fn mixed_players() -> List<Entrant> {
  players_with([
    "bluff when clouds 4, run when drops 2",
    "run when runners 1",
    "run when runners 2 or drops 3",
    "run carefully when clouds 7",
    "run when seconds 14 and runners 1",
  ])
}

pub fn mixed_match(seed: Int) -> Match { play.play(conditions_for(seed, 5), mixed_players()) }

// With only socks out, everyone can see everyone.
pub fn match_of_socks(rules: [Str]) -> Match {
  var conditions = conditions_for(1, rules.size)
  for edit garden in conditions.gardens {
    for edit peg in garden.pegs { peg.kind = :sock }
  }

  play.play(conditions, players_with(rules))
}

// Its league has a blank row for each player, from the upwind end.
pub fn season_of(take game: Match) -> Season {
  league = game.players.map(entrant => Standing { entrant })
  Season { storms: 1, matches: 1, league, highlight: Report(1, game) }
}

// A film that's frozen on one moment has no animation, so its text says where everything is.
pub fn still(moment: Int) -> Film {
  var reel = Film()
  _ = reel.hold(moment, 100)
  reel
}
