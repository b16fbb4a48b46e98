type Near = Int where -4 <= it <= 4

fn segment(x1: Int, y1: Int, x2: Int, y2: Int) -> Segment {
  Segment { from: Spot { x: x1, y: y1 }, to: Spot { x: x2, y: y2 } }
}

test "a wall is crossed through its middle or its end, but not round it or short of it" {
  wall = segment(5, 0, 5, 10)
  expect segment(0, 5, 9, 5).crosses(wall) and segment(9, 10, 0, 10).crosses(wall)
  expect not segment(0, 11, 9, 11).crosses(wall)
  expect not segment(0, 5, 4, 5).crosses(wall)
  expect not segment(5, -5, 5, 20).crosses(wall)
}

test "crossing agrees with solving for where the two lines meet" (
  a: (Near, Near, Near, Near),
  b: (Near, Near, Near, Near),
) {
  (dx, dy) = (F64(a.2 - a.0), F64(a.3 - a.1))
  (wx, wy) = (F64(b.2 - b.0), F64(b.3 - b.1))
  (ox, oy) = (F64(b.0 - a.0), F64(b.1 - a.1))
  along_path = (ox * wy - oy * wx) / (dx * wy - dy * wx)
  along_wall = (ox * dy - oy * dx) / (dx * wy - dy * wx)
  meets = 0.0 < along_path < 1.0 and 0.0 <= along_wall <= 1.0
  expect segment(a.0, a.1, a.2, a.3).crosses(segment(b.0, b.1, b.2, b.3)) == meets
}

test "a stride stops at its target" {
  start = Spot { x: 0, y: 0 }
  expect start.toward(Spot { x: 30, y: -40 }, 10) == Spot { x: 6, y: -8 }
  expect start.toward(Spot { x: 3, y: 4 }, 10) == Spot { x: 3, y: 4 }
}

test "every garden has the same wash on its line, and a pool clear of the door and pegs" (
  seed: Int,
) {
  var rng = random.new(seed)
  for garden in lay_out(edit rng, 3) {
    expect garden.pegs.map(peg => Int(peg.kind)).sorted() == washing.wash.map(kind => Int(kind))
    expect garden.pegs.all(peg => garden.line.from.x < peg.span.from.x)
    expect garden.pegs.all(peg => peg.span.to.x < garden.line.to.x)
    expect not garden.door.is_in(garden.pool)
    expect not garden.pegs.any(peg => peg.stand().is_in(garden.pool))
  }
}
