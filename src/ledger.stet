// Where the points that a neighbour earned in a match ended up.
import ./play { Match }
import ./washing { Item }

pub data Ledger { kept: Int = 0, rain: Int = 0, pool: Int = 0 }

pub fn Ledger.lost(self) -> Int { @rain + @pool }

pub fn total(ledgers: [Ledger]) -> Ledger {
  Ledger {
    kept: ledgers.sum(each => each.kept),
    rain: ledgers.sum(each => each.rain),
    pool: ledgers.sum(each => each.pool),
  }
}

// `history` has one item at each moment. Where it ends up doesn't say what wet it, since washing
// that has been rained on can still be dropped in the pool.
fn of_item(history: [Item]) -> Ledger {
  var ledger = Ledger { kept: history[history.size - 1].points }
  for now in 1..history.size {
    (before, after) = (history[now - 1], history[now])
    if before.is_wet or not after.is_wet { continue }
    if after.place == :pool { ledger.pool = before.points } else { ledger.rain = before.points }
  }

  ledger
}

pub fn of_garden(game: Match, garden: Int) -> Ledger {
  total(List.filled_by(game.frames[0][garden].items.size, peg => {
    of_item(game.frames.map(frame => frame[garden].items[peg]))
  }))
}
