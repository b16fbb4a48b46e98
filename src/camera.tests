type Along = Int where 10 <= it <= 1250
type Down = Int where 0 <= it <= 270

test "everyone is in shot from head to foot, and nothing beyond the stage is" (
  first: (Along, Down),
  others: List<(Along, Down)>,
) {
  spots = (others + [first]).map(((x, y)) => Spot { x, y })
  view = framing(spots, 1260)
  expect view.x <= 0 and view.x + 1260 * view.zoom / 100 >= 1260
  expect view.y <= 0 and view.y + stage_height * view.zoom / 100 >= stage_height
  for spot in spots {
    feet = view.y + (scenery.sky_height + spot.y) * view.zoom / 100
    expect 0 <= view.x + spot.x * view.zoom / 100 <= 1260
    expect 70 * view.zoom / 100 <= feet <= stage_height
  }
}
