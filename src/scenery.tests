import ./helpers

fn number_after(text: Str, label: Str) -> Int {
  rest = text.cut_text(label).1 else panic("the label is there")
  rest.split_in(ascii_set(" ',)")).first()?.to_int() else panic("a number follows the label")
}

test "the clouds are drawn over those who see them" {
  game = helpers.mixed_match(each(0..4))
  storm = game.conditions.storm
  for now in 0..=game.whistle() by 7 {
    svg = weather_over(game, helpers.still(now)).into_text()
    drawn = svg.split_text("<g transform='translate(").list()[2..]
    expect drawn.size == storm.clouds.size
    for x in 0..width(game) by storm.wind {
      // Four shadows are spread about each cloud, and any one of them gives its length.
      overhead = drawn.first_where(cloud => {
        front = number_after("({cloud}", "(")
        front - number_after(cloud, "width='") < x <= front
      })

      darkness = overhead.map(cloud => (275 - number_after(cloud, "rgb(")) / 24) else 0
      expect darkness == storm.darkness(x, now)
    }
  }
}

test "the rain is drawn over an item by the time that it's soaked, and not long before" {
  game = helpers.mixed_match(each(0..4))
  storm = game.conditions.storm
  for index, garden in game.conditions.gardens {
    for at, soaked in storm.exposures[index].soakings {
      fronts = [soaked - 20, soaked].map(
        now => number_after(downpour(game, helpers.still(now)).text(), "translate(")
      )
      expect fronts[0] < garden.pegs[at].middle().x <= fronts[1]
    }
  }
}

test "each pool is drawn where it can be fallen into" {
  game = helpers.mixed_match(1)
  for garden in game.conditions.gardens {
    expect backdrop(game).text().contains("href='#pool' x='{garden.pool.x}' y='{garden.pool.y}'")
  }
}
