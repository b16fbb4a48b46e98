import ./helpers

// A sheet hangs for ten moments, is carried for ten, and then goes indoors unless it was dropped.
fn sheet_history(rain_from: Int, dropped_at: Int?) -> List<Item> {
  var sheet = Item(:sheet), history: List<Item> = [sheet]
  for now in 1..=30 {
    if now == 11 { sheet.snatch() }
    if now == dropped_at { sheet.drop_in_pool() }
    if now == 21 and sheet.place == :arms { sheet.bring_in() }
    sheet.pass_moment(now >= rain_from)
    history.push(sheet)
  }

  history
}

test "an item loses what it had earned to whichever wet it first, and the pool takes a tie" {
  expect of_item(sheet_history(21, none)) == Ledger { kept: 30 }
  expect of_item(sheet_history(20, none)) == Ledger { rain: 30 }
  expect of_item(sheet_history(5, none)) == Ledger { rain: 12 }
  expect of_item(sheet_history(14, 15)) == Ledger { rain: 30 }
  expect of_item(sheet_history(15, 15)) == Ledger { pool: 30 }
  expect of_item(sheet_history(16, 15)) == Ledger { pool: 30 }
}

test "a garden's ledger agrees with when each item was taken down, rained on and dropped" (
  seed: Int,
) {
  game = helpers.mixed_match(seed)
  for garden, exposure in game.conditions.storm.exposures {
    var expected = Ledger {}
    for peg, rained in exposure.soakings {
      places = game.frames.map(frame => frame[garden].items[peg].place)
      rate = game.conditions.gardens[garden].pegs[peg].kind.rate
      earned = places[1..rained].count(place => place == :line) * rate
      match places[rained] {
        :indoors => expected.kept += earned
        :pool => expected.pool += earned
        :line | :arms => expected.rain += earned
      }
    }

    expect of_garden(game, garden) == expected
  }
}
