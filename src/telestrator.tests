import ./helpers

test "the ring goes wherever that garden's owner goes" {
  (game, garden) = (helpers.mixed_match(1), each(0..5))
  for now in 0..=game.whistle() by 10 {
    spot = game.frames[now][garden].spot
    expect ring(game, helpers.still(now), garden)
      .text()
      .starts_with("<g transform='translate({spot.x} {spot.y})'>")
  }
}
