import ./ledger { Ledger }

fn finish(place: Int, is_shared: Bool, points: Ledger) -> Performance {
  Performance { garden: 0, place, is_shared, points, run: none }
}

fn expect_order(choice: Choice, most_wanted_first: [Performance]) {
  for one in 1..=most_wanted_first.size {
    for other in 1..=most_wanted_first.size {
      expect choice.prefers(one, other, most_wanted_first) == (one < other)
    }
  }
}

test "the best match goes by place, outright before shared, and then by points" {
  expect_order(:best, [
    finish(1, false, Ledger { kept: 20, rain: 500 }),
    finish(1, false, Ledger { kept: 10 }),
    finish(1, true, Ledger { kept: 30 }),
    finish(2, false, Ledger { kept: 40 }),
  ])
}

test "the worst match goes by points lost, and then by the fewest kept" {
  expect_order(:worst, [
    finish(1, false, Ledger { kept: 90, rain: 30, pool: 30 }),
    finish(2, false, Ledger { kept: 10, pool: 50 }),
    finish(3, false, Ledger { kept: 20, rain: 50 }),
    finish(7, true, Ledger {}),
  ])
}

test "any match can be chosen, however long the season" {
  field = regulars.field_with([])
  expect parse(none, "14", field, 2) == Viewing { choice: :number(14) }
  expect parse("dot", "1", field, Int.max_value()) == Viewing { favourite: 2, choice: :number(1) }
}
