import ./helpers
import ./regulars

test "no two regulars look alike" {
  looks = regulars.field_with([]).map(entrant => headgear(entrant.habit))
  expect Set.of(looks).size == looks.size
}

test "there's a splash just if someone fell in, and a basket just for the bluffer" {
  game = helpers.mixed_match(each(0..8))
  var reel = Film()
  _ = reel.roll(0, game.whistle(), 100)
  for garden in 0..game.players.size {
    svg = owner(game, reel, garden).into_text()
    fell_in = game.frames.any(frame => frame[garden].activity == :floundering)
    expect svg.contains("#splash") == fell_in and svg.contains("#basket") == (garden == 0)
  }
}

test "a drop is drawn on a head just when it's felt there" {
  conditions = helpers.conditions_for(1, 3)
  game = play.play(conditions, helpers.players_with(["run when seconds 999"; 3]))
  garden = each(0..3)
  exposure = conditions.storm.exposures[garden]
  head = head_spot(game.frames[0][garden])
  for now in 1..=game.whistle() {
    landing = "translate({head.x} {head.y - 14})'><use href='#drop'"
    expect owner(game, helpers.still(now), garden).text().count(landing)
      == exposure.drops_felt(now) - exposure.drops_felt(now - 1)
  }
}
