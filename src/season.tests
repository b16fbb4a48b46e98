import ./helpers

type Few = Int where 1 <= it <= 4

test "everyone has every garden once in each storm, and the storm is the same each time" (
  seed: Int,
  storms: Few,
  count: Few,
) {
  var fixtures = List<(Conditions, List<Int>)>()
  for_each_fixture(seed, storms, count, (conditions, lineup) => fixtures.push((conditions, lineup)))
  everyone = List.filled_by(count, entrant => entrant)
  expect fixtures.size == storms * count
  for turns in fixtures.chunks(count) {
    expect turns.all(turn => turn.0 == turns[0].0 and turn.1.sorted() == everyone)
    for garden in 0..count {
      expect turns.map(turn => turn.1[garden]).sorted() == everyone
    }
  }

  if storms > 1 { expect fixtures[0].0 != fixtures[count].0 }
}

test "of the matches with the most lead changes, the highlight is the first with the biggest stampede" {
  seed = each(0..20)
  entrants = helpers.mixed_players()
  var merits = List<(Int, Int)>()
  for_each_fixture(seed, 3, 5, (conditions, lineup) => {
    game = play.play(conditions, lineup.map(entrant => entrants[entrant]))
    merits.push(
      (game.lead_changes().size, inquiry.investigate(game.outings)?.followers.size else 0)
    )
  })

  first_best = merits.find_where(merit => merits.all(other => other <= merit))
  expect play_season(entrants, seed, 3).highlight.number - 1 == first_best
}

test "two loners with the same habit have the same season" {
  entrants = helpers.players_with(["run when drops 1", "run when runners 1", "run when drops 1"])
  twins = play_season(entrants, each(0..10), 3).league.filter(row => row.entrant.name != "P1")
  expect (twins[0].points, twins[0].soaked, twins[0].splashes)
    == (twins[1].points, twins[1].soaked, twins[1].splashes)
}

test "the league adds up every match, and the highlight has the most lead changes" {
  seed = each(0..10)
  entrants = helpers.mixed_players()
  var games = List<Match>()
  for_each_fixture(seed, 2, 5, (conditions, lineup) => {
    games.push(play.play(conditions, lineup.map(entrant => entrants[entrant])))
  })

  season = play_season(entrants, seed, 2)
  expect season.matches == 10 and season.highlight.game == games[season.highlight.number - 1]
  expect games.all(game => game.lead_changes().size <= season.highlight.lead_changes.size)
  expect season.league.map(row => -row.points).is_sorted()
  for row in season.league {
    var points = 0, won = 0
    for game in games {
      garden = game.players.find(row.entrant) else panic("everyone plays")
      scores = game.scores(game.whistle())
      points += scores[garden]
      if scores.count(score => score >= scores[garden]) == 1 { won += 1 }
    }

    expect (row.played, row.points, row.won) == (10, points, won)
  }
}
