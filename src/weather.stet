// A storm, settled in full before anyone plays in it. Time is counted in moments.
import random
import ./ground { Garden }
import ./habits

pub const moments_per_second = 10

// Its times are those at the upwind end of the terrace.
pub data Cloud { arrives: Int, leaves: Int, darkness: Int }

// What falls on one garden.
pub data Exposure {
  drops: List<Int>,     // when each warning drop lands on the owner's head
  pigeon: Int?,         // when one more lands that isn't rain
  soakings: List<Int>,  // when the downpour gets the item from each peg, unless it's indoors
}

pub data Storm {
  wind: Int,  // how far the weather moves in a moment
  clouds: List<Cloud>,
  downpour: Int,  // when it reaches the upwind end
  exposures: List<Exposure>,
  whistle: Int,  // the match's last moment
}

// How long weather takes to get this far along the terrace.
pub fn Storm.lag(self, x: Int) -> Int { x.floor_div(@wind) }

// A cloud's edges have been blown `wind` further along the terrace in each moment since they passed
// the upwind end, and it's over everything that its front edge has reached and its back edge
// hasn't.
spec fn Cloud.is_over(self, x: Int, now: Int, wind: Int) -> Bool {
  (now - @leaves + 1) * wind <= x < (now - @arrives + 1) * wind
}

// It's the darkness of a cloud that's overhead right now, or else of a clear sky.
pub spec fn Storm.is_sky(self, darkness: Int, x: Int, now: Int) -> Bool {
  if @wind <= 0 { return true }
  if @clouds.any(cloud => cloud.is_over(x, now, @wind)) {
    @clouds.any(cloud => cloud.is_over(x, now, @wind) and cloud.darkness == darkness)
  } else {
    darkness == 0
  }
}

pub fn Storm.darkness(self, x: Int, now: Int) -> Int {
  claim @is_sky(result, x, now)

  upwind_time = now - @lag(x)
  overhead = @clouds.first_where(cloud => cloud.arrives <= upwind_time < cloud.leaves)
  overhead?.darkness else 0
}

pub spec fn Exposure.landed_by(self, now: Int) -> Int {
  droppings = if @pigeon is some(lands) { [lands] } else { [] }
  (@drops + droppings).count(lands => lands <= now)
}

pub fn Exposure.drops_felt(self, now: Int) -> Int {
  // All that has landed is felt, and nothing that's still to fall.
  claim result == @landed_by(now)

  @drops.count(lands => lands <= now) + if @pigeon is some(lands) and lands <= now { 1 } else { 0 }
}

// A few clouds pass harmlessly, and then a dark one leads in the black one that brings the rain.
// The gaps vary enough that every warning is sometimes too early and sometimes too late.
pub fn brew(edit rng: random.Rng, gardens: [Garden]) -> Storm {
  claim result.wind > 0

  // The rain reaches every peg before the whistle, so no washing is left to play for.
  claim result.exposures.size == gardens.size
  claim every index, exposure in result.exposures {
    exposure.soakings.size == gardens[index].pegs.size
      and exposure.soakings.all(soaking => soaking < result.whistle)
  }

  wind = rng.between(18, 30)
  var clouds = List<Cloud>(), arrives = rng.between(5, 20)
  for _ in 0..rng.between(2, 3) {
    leaves = arrives + rng.between(12, 20)
    clouds.push(Cloud { arrives, leaves, darkness: rng.between(2, 7) })
    arrives = leaves + rng.between(10, 30)
  }

  blackens = arrives + rng.between(10, 50)
  clouds.push(Cloud { arrives, leaves: blackens, darkness: rng.between(6, 8) })
  spits = blackens + rng.between(0, 30)
  downpour = spits + rng.between(45, 100)

  var storm = Storm { wind, clouds, downpour, exposures: [], whistle: downpour }
  for garden in gardens {
    overhead = storm.lag(garden.deckchair.x)
    exposure = Exposure {
      drops: warning_drops(edit rng, spits + overhead, downpour + overhead),
      pigeon: if rng.below(12) == 0 { rng.between(30, blackens) } else { none },
      soakings: garden.pegs.map(peg => downpour + storm.lag(peg.middle().x) + rng.between(1, 18)),
    }

    storm.whistle = max(storm.whistle, 20 + (exposure.soakings.max() else downpour))
    storm.exposures.push(exposure)
  }

  // Once the black cloud has come, it stays.
  black = Cloud { arrives: blackens, leaves: storm.whistle + 1, darkness: habits.darkest_cloud }
  storm.clouds.push(black)
  storm
}

fn warning_drops(edit rng: random.Rng, from: Int, until: Int) -> List<Int> {
  var drops = List<Int>(), lands = from + rng.below(12)
  while lands < until {
    drops.push(lands)
    lands += rng.between(6, 16)
  }

  drops
}
