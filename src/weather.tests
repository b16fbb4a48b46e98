fn day(seed: Int, garden_count: Size) -> (List<Garden>, Storm) {
  var ground_rng = random.stream(seed, 0), sky_rng = random.stream(seed, 1)
  gardens = ground.lay_out(edit ground_rng, garden_count)
  storm = brew(edit sky_rng, gardens)
  (gardens, storm)
}

test "the weather reaches the upwind garden first" {
  clouds: List<Cloud> = [Cloud { arrives: 10, leaves: 20, darkness: 6 }]
  storm = Storm { wind: 20, clouds, downpour: 50, exposures: [], whistle: 90 }
  expect [9, 10, 19, 20].map(now => storm.darkness(0, now)) == [0, 6, 6, 0]
  expect [19, 20, 29, 30].map(now => storm.darkness(200, now)) == [0, 6, 6, 0]
}

test "a head can't tell a pigeon from the rain" {
  exposure = Exposure { drops: [20, 30], pigeon: 5, soakings: [] }
  expect [4, 5, 20, 99].map(now => exposure.drops_felt(now)) == [0, 1, 2, 3]
}

test "every garden is warned, and then rained on from a black sky before the whistle" (seed: Int) {
  (gardens, storm) = day(seed, 9)
  for index, garden in gardens {
    exposure = storm.exposures[index]
    expect exposure.drops.size >= 1 and exposure.soakings.size == garden.pegs.size
    for at, soaked in exposure.soakings {
      expect exposure.drops[0] < soaked < storm.whistle
      expect storm.darkness(garden.pegs[at].middle().x, soaked) == habits.darkest_cloud
    }
  }
}

test "a longer terrace doesn't change the storm over the first gardens" (seed: Int) {
  ((_, short), (_, long)) = (day(seed, 3), day(seed, 5))
  expect short.exposures == long.exposures[..3] and short.downpour == long.downpour
}

test "the drops and the downpour come down the terrace with the wind" (seed: Int) {
  (gardens, storm) = day(seed, 9)
  for index, garden in gardens {
    exposure = storm.exposures[index]
    for at, soaked in exposure.soakings {
      expect 1 <= soaked - storm.downpour - garden.pegs[at].middle().x / storm.wind <= 18
    }

    // No drop falls from a clear sky or a grey one, and they keep coming until the downpour.
    expect exposure.drops.all(lands => storm.darkness(garden.deckchair.x, lands) == 9)
    rain_arrives = storm.downpour + garden.deckchair.x / storm.wind
    expect exposure.drops.last() is some(last) and 1 <= rain_arrives - last <= 16
  }
}

test "clouds come one at a time, and only the one that brings the downpour is a 9" (seed: Int) {
  (_, storm) = day(seed, 2)
  for at, cloud in storm.clouds {
    expect cloud.arrives < cloud.leaves and 1 <= cloud.darkness <= 9
    expect (cloud.darkness == 9) == (cloud.arrives <= storm.downpour < cloud.leaves)
    if at > 0 { expect storm.clouds[at - 1].leaves <= cloud.arrives }
  }
}
