import ./helpers

test "an item is drawn in just those places where it has been" {
  game = helpers.mixed_match(each(0..5))
  var reel = Film()
  _ = reel.roll(0, game.whistle(), 100)
  for garden in 0..game.players.size {
    svg = Html.join([
      on_line(game, reel, garden),
      in_arms(game, reel, garden),
      in_pool(game, reel, garden),
    ])
    for peg in 0..washing.wash.size {
      for place in [washing.Place.line, washing.Place.arms, washing.Place.pool] {
        has_been = game.frames.any(frame => frame[garden].items[peg].place == place)
        expect svg.text().count("class='g{garden}-{peg}-{place.name}'")
          == if has_been { 1 } else { 0 }
      }
    }
  }
}
