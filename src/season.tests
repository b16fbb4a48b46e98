import ./ground
import ./helpers
import ./inquiry
import ./play { Match }
import ./sight

// Every match of a season, in order.
fn matches_of(entrants: [Entrant], seed: Int, storms: Int) -> List<Match> {
  var games = List<Match>()
  rota.for_each_fixture(seed, storms, entrants.size, (conditions, lineup) => {
    games.push(play.play(conditions, lineup.map(entrant => entrants[entrant])))
  })

  games
}

fn garden_of(game: Match, entrant: Entrant) -> Int {
  game.players.find(entrant) else panic("everyone plays")
}

test "of the matches with the most lead changes, the highlight is the first with the biggest stampede" {
  seed = each(0..20)
  entrants = helpers.mixed_players()
  merits = matches_of(entrants, seed, 3).map(game => {
    (game.lead_changes().size, inquiry.investigate(game.outings)?.followers.size else 0)
  })

  first_best = merits.find_where(merit => merits.all(other => other <= merit))
  expect play_season(entrants, seed, 3).highlight.number - 1 == first_best
}

test "two loners with the same habit have the same season" {
  entrants = helpers.players_with(["run when drops 1", "run when runners 1", "run when drops 1"])
  twins = play_season(entrants, each(0..10), 3).league.filter(row => row.entrant.name != "P1")
  expect (twins[0].points, twins[0].soaked, twins[0].splashes)
    == (twins[1].points, twins[1].soaked, twins[1].splashes)
}

test "the league adds up every match, and the highlight has the most lead changes" {
  seed = each(0..10)
  entrants = helpers.mixed_players()
  games = matches_of(entrants, seed, 2)
  season = play_season(entrants, seed, 2)
  expect season.matches == 10 and season.highlight.game == games[season.highlight.number - 1]
  expect games.all(game => game.lead_changes().size <= season.highlight.lead_changes.size)
  expect season.league.map(row => -row.points).is_sorted()
  for row in season.league {
    var points = 0, won = 0
    for game in games {
      garden = garden_of(game, row.entrant)
      scores = game.scores(game.whistle())
      points += scores[garden]
      if scores.count(score => score >= scores[garden]) == 1 { won += 1 }
    }

    expect (row.played, row.points, row.won) == (10, points, won)
  }
}

test "the league counts soakings, splashes and the stampedes that somebody joined" {
  // With one follower at most, some culprits are followed and some aren't.
  entrants = helpers.players_with([
    "run when drops 1",
    "run carefully when clouds 9",
    "run when runners 1 or drops 2",
  ])
  var expected = Map<Text, (Int, Int, Int)>(), unfollowed = 0
  for game in matches_of(entrants, 1, 12) {
    stampede = inquiry.investigate(game.outings) else panic("the cloud watcher always goes")
    if stampede.followers.is_empty() { unfollowed += 1 }
    for garden, player in game.players {
      items = game.frames[game.whistle()][garden].items
      in_pool = items.count(item => item.place == :pool)
      edit counts = expected.get_or_insert(player.name, (0, 0, 0))
      counts.0 += items.count(item => item.points == 0) - in_pool
      if in_pool > 0 { counts.1 += 1 }
      if stampede.start.garden == garden and stampede.followers.size > 0 { counts.2 += 1 }
    }
  }

  expect 0 < unfollowed < 36 and expected.any((_, counts) => counts.0 > 0 and counts.1 > 0)
  for row in play_season(entrants, 1, 12).league {
    expect expected.get(row.entrant.name) == (row.soaked, row.splashes, row.stampedes)
  }
}

test "a form has every match, agrees with the league, and shares its matches out once each" {
  (seed, favourite) = (each(0..4), each(0..6))
  repetitive = "Rep: run when drops 5 or runners 2 and clouds 9 or drops 5"
  entrants = helpers.mixed_players() + [habits.parse_entrant(repetitive)]
  played = play_season(entrants, seed, 2, Viewing { favourite })
  theirs = played.form else panic("there is a favourite")
  row = played.league.first_where(row => row.entrant == entrants[favourite]) else panic("they play")
  expect theirs.entrant == row.entrant and theirs.matches.size == played.matches
  expect theirs.matches.sum(each => each.points.kept) == row.points
  expect theirs.matches.count(each => each.is_win()) == row.won

  var shares = theirs.sat_out()
  for part in 0..row.entrant.habit.run.parts.size { shares.append(theirs.sent_by(part)) }
  expect shares.size == played.matches and theirs.matches.all(each => shares.has(each))
}

test "following and watching change no match and no league row" {
  (seed, favourite) = (each(0..3), each(0..5))
  choice: viewing.Choice = each(:best, :worst, :number(1), :number(7), :number(10))
  entrants = helpers.mixed_players()
  games = matches_of(entrants, seed, 2)
  played = play_season(entrants, seed, 2, Viewing { favourite, choice })
  expect Season { ..played, watched: none, form: none } == play_season(entrants, seed, 2)
  number = played.featured().number
  expect played.watched == Report(number, games[number - 1])
  if choice is :number(wanted) { expect number == wanted }
  expect played.form?.matches
    == games.map(game => Performance(game, garden_of(game, entrants[favourite])))
}

test "the best and the worst match are the earliest that no other beats" {
  // One keeps the same points in many matches, and the other never keeps any.
  entrants = helpers.players_with([
    "run when seconds 1",
    "run when seconds 999",
    "run when drops 2",
    "run when runners 2",
  ])

  (seed, favourite) = (each(0..6), each(0..4))
  best = play_season(entrants, seed, 3, Viewing { favourite, choice: :best })
  worst = play_season(entrants, seed, 3, Viewing { favourite, choice: :worst })
  rows = best.form?.matches else panic("there is a favourite")
  merits = rows.map(row => (-row.place, not row.is_shared, row.points.kept))
  woes = rows.map(row => (row.points.rain + row.points.pool, -row.points.kept))
  expect best.featured().number - 1 == merits.find_where(one => merits.all(other => other <= one))
  expect worst.featured().number - 1 == woes.find_where(one => woes.all(other => other <= one))
}

test "a name means the same neighbour in every match, whichever gardens the two have" {
  copied = each(0..5)
  entrants = helpers.mixed_players() + [habits.parse_entrant("Gran: run when P{copied} runs")]
  var gardens_followed = Set<Int>()
  for game in matches_of(entrants, 1, 12) {
    (mine, theirs) = (garden_of(game, entrants[5]), garden_of(game, entrants[copied]))
    first_sighting = game.frames[..game.whistle()].find_where(frame => {
      gaze = ground.Segment { from: frame[mine].spot, to: frame[theirs].spot }
      sheets = sight.hanging_sheets(game.conditions.gardens, frame)
      frame[theirs].activity is :bluffing | :fetching | :carrying
        and not sheets.any(sheet => gaze.crosses(sheet))
    })

    run = game.real_run(mine)
    expect run?.moment == first_sighting.map(moment => moment + 1)
    if run is some(outing) {
      expect outing.decision.followed == [theirs]
      _ = gardens_followed.add(theirs)
    }
  }

  expect gardens_followed.size == 6
}
