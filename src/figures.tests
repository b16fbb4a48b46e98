import ./helpers
import ./regulars

test "no two regulars look alike" {
  looks = regulars.field_with([]).map(entrant => headgear(entrant.habit))
  expect Set.of(looks).size == looks.size
}

test "there's a splash just if someone fell in, and a basket just for the bluffer" {
  game = helpers.mixed_match(each(0..8))
  var reel = Film()
  _ = reel.roll(0, game.whistle(), 100)
  for garden in 0..game.players.size {
    svg = owner(game, reel, garden).into_text()
    fell_in = game.frames.any(frame => frame[garden].activity == :floundering)
    expect svg.contains("#splash") == fell_in and svg.contains("#basket") == (garden == 0)
  }
}
