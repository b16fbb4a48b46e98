import ./helpers { conditions_for, mixed_match, mixed_players, players_with }

test "an item scores for its moments on the line, unless the rain or the pool got it" (seed: Int) {
  game = mixed_match(seed)
  for garden, player in game.frames[game.whistle()] {
    for peg, item in player.items {
      places = game.frames.map(frame => frame[garden].items[peg].place)
      in_time = places[game.conditions.storm.exposures[garden].soakings[peg]] == :indoors
      earned = places[1..].count(place => place == :line) * item.kind.rate
      expect item.points == if in_time { earned } else { 0 }
      expect item.is_wet == not in_time
    }
  }
}

test "only the blind meet the pool, and everyone stays in their own garden" (seed: Int) {
  game = mixed_match(seed)
  for moment, frame in game.frames {
    for index, garden in game.conditions.gardens {
      expect garden.left <= frame[index].spot.x < garden.left + ground.garden_width
      if game.is_splash(index, moment) {
        expect game.frames[moment - 1][index].is_blind() and not frame[index].is_blind()
      }
    }
  }
}

test "a pool in the way is met, and one that's out of the way isn't" {
  (x, splashes) = each((90, 1), (150, 0))
  var conditions = conditions_for(1, 1)
  conditions.gardens[0].pool = ground.Spot { x, y: 55 }
  game = play(conditions, players_with(["run when seconds 1"]))
  expect range_of(game).count(moment => game.is_splash(0, moment)) == splashes
  expect game.frames[game.whistle()][0].activity == :indoors
}

fn range_of(game: Match) -> List<Int> { List.filled_by(game.frames.size, moment => moment) }

test "nobody acts on weather that's yet to come" (seed: Int, cut: u8) {
  // From `cut` on, this storm never happens.
  var cleared = conditions_for(seed, 5)
  cleared.storm.clouds.retain(cloud => cloud.arrives <= cut)
  for edit exposure in cleared.storm.exposures {
    exposure.drops.retain(lands => lands <= cut)
    if exposure.pigeon is some(lands) and lands > cut { exposure.pigeon = none }
    for edit soaking in exposure.soakings {
      if soaking > cut { soaking = 9999 }
    }
  }

  so_far = Int(cut) + 1
  expect play(cleared, mixed_players()).frames.first_items(so_far)
    == mixed_match(seed).frames.first_items(so_far)
}

test "nobody follows a runner through a hanging sheet" (seed: Int) {
  game = mixed_match(seed)
  for outing in game.outings {
    frame = game.frames[outing.moment - 1]
    for seen in outing.decision.followed {
      gaze = ground.Segment { from: frame[outing.garden].spot, to: frame[seen].spot }
      for index, garden in game.conditions.gardens {
        for at, peg in garden.pegs {
          is_up = peg.kind == :sheet and frame[index].items[at].place == :line
          expect not (is_up and gaze.crosses(peg.span))
        }
      }
    }
  }
}

test "weather watchers go one after another, as the cloud comes down the terrace" (seed: Int) {
  game = play(conditions_for(seed, 4), players_with(["run when clouds 9"; 4]))
  expect game.outings.map(outing => outing.garden) == [0, 1, 2, 3]
  for at in 1..4 {
    expect game.outings[at].moment - game.outings[at - 1].moment >= 5
  }
}

test "a pigeon only fools the head that it hits" {
  var conditions = conditions_for(1, 3)
  unlucky = each(0..3)
  for garden, edit exposure in conditions.storm.exposures {
    exposure.drops = []
    exposure.pigeon = if garden == unlucky { 35 } else { none }
  }

  game = play(conditions, players_with(["run when drops 1"; 3]))
  expect game.outings.map(outing => (outing.garden, outing.moment)) == [(unlucky, 35)]
}

test "a terrace of followers sits out the storm" {
  game = play(conditions_for(1, 3), players_with(["run when runners 1"; 3]))
  expect game.outings == [] and game.scores(game.whistle()) == [0, 0, 0]
}

test "the lead changes when someone else is ahead outright" {
  expect lead_changes_in([none, 2, 2, none, 2]) == []
  expect lead_changes_in([none, 2, none, 0, 2])
    == [LeadChange { moment: 3, from: 2, to: 0 }, LeadChange { moment: 4, from: 0, to: 2 }]
}

test "whoever hangs on too long hands the lead back" {
  game = play(conditions_for(1, 2), players_with(["run when seconds 1", "run when seconds 999"]))
  expect game.lead_changes().map(change => (change.from, change.to)) == [(1, 0)]
}
