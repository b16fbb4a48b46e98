import ./helpers

test "a place counts those who scored more, and only an outright first is a win" {
  (early, idle) = ("run when seconds 1", "run when seconds 999")
  var game = play.play(
    helpers.conditions_for(1, 4),
    helpers.players_with([idle, early, "run when seconds 5", idle]),
  )

  rows = List.filled_by(4, garden => Performance(game, garden))
  expect rows.map(row => (row.place, row.is_shared, row.is_win()))
    == [(3, true, false), (2, false, false), (1, false, true), (3, true, false)]

  for edit frame in game.frames { frame[1] = frame[2] }
  level = Performance(game, 2)
  expect (level.place, level.is_shared, level.is_win()) == (1, true, false)
}

test "a bluff isn't a run" {
  players = helpers.players_with([
    "bluff when seconds 1, run when seconds 999",
    "bluff when seconds 1, run when seconds 3",
  ])

  game = play.play(helpers.conditions_for(1, 2), players)
  expect game.outings.size == 3 and Performance(game, 0).run is none
  expect Performance(game, 1).run
    == Run { moment: 30, part: players[1].habit.run.parts[0], saw: [] }
}
