import ./helpers

test "wins separate those who are level on points, and after that they share a position" {
  entrant = helpers.mixed_players()[0]
  results = [(50, 0), (70, 1), (50, 3), (20, 9), (50, 3)]
  var league =
    List.filled_by(5, at => Standing { entrant, points: results[at].0, won: results[at].1 })
  rank(edit league)
  expect league.map(row => (row.position_in(league), row.points, row.won))
    == [(1, 70, 1), (2, 50, 3), (2, 50, 3), (4, 50, 0), (5, 20, 9)]
}
