// The terrace, seen from above. x runs downwind, and y runs from the back doors down the gardens.
import random
import ./washing { Kind }

pub const garden_width = 180
pub const garden_depth = 280
pub const pool_radius = 24

pub data Spot { x: Int, y: Int }

pub fn Spot.distance_squared(self, other: Spot) -> Int {
  (@x - other.x) * (@x - other.x) + (@y - other.y) * (@y - other.y)
}

// Returns where a stride of about this length ends, which is never past the target.
pub fn Spot.toward(self, target: Spot, stride: Int) -> Spot {
  distance = @distance_squared(target).isqrt()
  if distance <= stride { return target }
  Spot { x: @x + (target.x - @x) * stride / distance, y: @y + (target.y - @y) * stride / distance }
}

pub spec fn Spot.is_clear_of(self, pool: Spot) -> Bool {
  (@x - pool.x) * (@x - pool.x) + (@y - pool.y) * (@y - pool.y) >= pool_radius * pool_radius
}

pub fn Spot.is_in(self, pool: Spot) -> Bool {
  claim result == not @is_clear_of(pool)

  @distance_squared(pool) < pool_radius * pool_radius
}

pub data Segment { from: Spot, to: Spot }

// Returns 1 or -1 for the two sides of this segment's line, and 0 for a spot that's on it.
fn Segment.side(self, spot: Spot) -> Int {
  ((@to.x - @from.x) * (spot.y - @from.y) - (@to.y - @from.y) * (spot.x - @from.x)).sign()
}

// Solves path.from + (path.to - path.from) * t = wall.from + (wall.to - wall.from) * u, and asks
// whether 0 < t < 1 and 0 <= u <= 1. To stay exact, t and u are kept as multiples of 1 / whole.
pub spec fn meets(path: Segment, wall: Segment) -> Bool {
  (dx, dy) = (path.to.x - path.from.x, path.to.y - path.from.y)
  (wx, wy) = (wall.to.x - wall.from.x, wall.to.y - wall.from.y)
  (ox, oy) = (wall.from.x - path.from.x, wall.from.y - path.from.y)
  (t, u, whole) = (ox * wy - oy * wx, ox * dy - oy * dx, dx * wy - dy * wx)
  (0 < t < whole and 0 <= u <= whole) or (whole < t < 0 and whole <= u <= 0)
}

// Whether this passes from one side of `wall` to the other. Clipping the wall's end counts, or
// people could see between two sheets that hang edge to edge.
pub fn Segment.crosses(self, wall: Segment) -> Bool {
  // Where the two lines meet is strictly between this one's ends, and somewhere on the wall.
  claim result == meets(self, wall)

  wall.side(@from) * wall.side(@to) < 0 and @side(wall.from) * @side(wall.to) <= 0
}

pub data Peg { kind: Kind, span: Segment }

pub fn Peg.middle(self) -> Spot {
  Spot { x: (@span.from.x + @span.to.x) / 2, y: (@span.from.y + @span.to.y) / 2 }
}

// Where someone stands to take this item down.
pub fn Peg.stand(self) -> Spot { Spot { x: @middle().x, y: @middle().y + 10 } }

pub data Garden {
  left: Int,
  door: Spot,
  deckchair: Spot,
  pool: Spot,
  line: Segment,
  pegs: List<Peg>,  // from the bottom of the garden toward the house
}

// The line runs corner to corner, so that its sheets hang between one neighbour and the next.
fn on_line(left: Int, along: Int) -> Spot {
  Spot { x: left + 10 + along, y: 255 - along * 13 / 16 }
}

// Lays out a garden for one storm. The children leave the pool in the way about two times in five.
fn lay_out_garden(edit rng: random.Rng, left: Int) -> Garden {
  var kinds = copy washing.wash, pegs = List<Peg>(), along = 3
  rng.shuffle(edit kinds)
  for kind in kinds {
    span = Segment { from: on_line(left, along), to: on_line(left, along + kind.width) }
    pegs.push(Peg { kind, span })
    along += kind.width
  }

  Garden {
    left,
    door: Spot { x: left + 42, y: 0 },
    deckchair: Spot { x: left + rng.between(128, 150), y: rng.between(205, 245) },
    pool: Spot { x: left + rng.between(84, 150), y: rng.between(42, 58) },
    line: Segment { from: on_line(left, 0), to: on_line(left, 160) },
    pegs,
  }
}

// The first garden is the upwind one.
pub fn lay_out(edit rng: random.Rng, count: Size) -> List<Garden> {
  List.filled_by(count, index => lay_out_garden(edit rng, index * garden_width))
}
