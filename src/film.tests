// Moments 0 to 4 at full speed, a cut back to 1 to 2 in slow motion, and then a freeze.
fn sample() -> Film {
  var film = Film()
  _ = film.roll(0, 4, 100)
  _ = film.roll(1, 2, 400)
  _ = film.hold(2, 200)
  film
}

test "a glide follows the match through cuts, slow motion and freezes" {
  svg = sample().placed(:glide, "<circle/>", moment => Spot { x: moment * 10, y: 5 })
  expect svg.text().contains("values='0 5;40 5;10 5;20 5;20 5' keyTimes='0;0.4;0.4;0.8;1'")
  expect svg.text().starts_with("<g transform='translate(0 5)'>")
}

test "what's shown at a moment is shown each time that the film comes to it" {
  svg = sample().shown("<circle/>", moment => moment == 1)
  expect svg.text().contains("values='none;inline;none;inline;none' keyTimes='0;0.1;0.2;0.4;0.8'")
}

test "a moment is on screen from its beat until the next, and a cut shows the new shot" {
  moments = [0, 99, 100, 399, 400, 799, 800, 1000].map(time => sample().moment_at(time))
  expect moments == [0, 0, 1, 3, 1, 1, 2, 2]
}

test "what never changes isn't animated" {
  expect sample().shown("<circle/>", _ => true).text() == "<circle/>"
  expect sample().shown("<circle/>", _ => false).text() == ""
  expect sample().turned("<circle/>", _ => 9).text() == "<g transform='rotate(9)'><circle/></g>\n"
}

test "an overlay is shown for its span" {
  svg = sample().during(Span { start: 250, end: 500 }, "<circle/>")
  expect svg.text().contains("values='none;inline;none' keyTimes='0;0.25;0.5'")
}

type Small = Int where -2 <= it <= 2

test "thinning a glide moves nothing" (places: List<Small>) {
  keys = List.filled_by(places.size, at => Key { at, x: places[at] })
  kept = thinned(keys, true)
  for key in keys {
    a = kept.last_where(each => each.at <= key.at) else panic("the first key is kept")
    b = kept.first_where(each => each.at >= key.at) else panic("the last key is kept")
    expect a == key or a.x * (b.at - key.at) + b.x * (key.at - a.at) == key.x * (b.at - a.at)
  }
}
