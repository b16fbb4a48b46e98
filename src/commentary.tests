import ./helpers
import ./regulars

test "captions come one at a time, with long enough to read, and the start and the last lead change are called" {
  report = Report(1, helpers.mixed_match(each(0..20)))
  var reel = Film()
  span = reel.roll(0, report.game.whistle(), 140)
  captions = live(report, reel, span)
  for at, caption in captions {
    expect caption.span.end - caption.span.start >= reading_time
    expect caption.span.end <= (captions.get(at + 1)?.span.start else span.end)
  }

  start = report.stampede?.start else panic("the cloud watcher always goes")
  expect captions.any(caption => caption.words == outing_remark(report, start).words)
  if remarks(report).last_where(remark => remark.news == :decider) is some(decider) {
    expect captions.any(caption => caption.words == decider.words)
  }
}

test "the pundits give the real reason for an outing" {
  var conditions = helpers.conditions_for(1, 4)
  for edit exposure in conditions.storm.exposures { exposure.pigeon = none }
  conditions.storm.exposures[0].pigeon = 35
  rules = ["run when drops 1", "run when drops 1", "run when clouds 9", "run when seconds 1"]
  game = play.play(conditions, helpers.players_with(rules))
  expect game.outings.sorted_by(outing => outing.garden).map(outing => motive_text(game, outing))
    == [
      "mistook a pigeon's offering for rain",
      "felt a drop",
      "didn't like the look of that cloud",
      "went by the clock",
    ]
}

test "of several triggers, the runners are given as the motive, then a drop, and then a cloud" {
  (rule, expected) = each(
    ("seconds 1 and clouds 1 and drops 1 and runners 1", Motive.runners),
    ("seconds 1 and clouds 1 and drops 1", Motive.drop),
    ("seconds 1 and clouds 1", Motive.cloud),
    ("seconds 1", Motive.clock),
  )

  var conditions = helpers.conditions_for(1, 2)
  for edit exposure in conditions.storm.exposures { exposure.pigeon = none }
  game = play.play(conditions, helpers.players_with(["run when drops 1", "run when {rule}"]))
  expect motive(game, try game.real_run(1)) == expected
}

// Three bluffers set off together, in plain sight of a fourth neighbour who has this habit.
fn behind_three_bluffers(habit: Str) -> (Report, Outing) {
  bluffer = "bluff when seconds 1, run when seconds 999"
  game = helpers.match_of_socks([bluffer, bluffer, bluffer, habit])
  outing = game.outings[3]
  (Report(1, game), outing)
}

test "the pundits name whoever was copied, however big the crowd" {
  (rule, who) = each(
    ("P1 runs", "P1"),
    ("P2 runs and P0 runs", "P0 and P2"),
    ("P0 runs and P1 runs and P2 runs", "P0, P1 and P2"),
    ("P0 runs and P2 runs and runners 3", "P0, P2 and 1 other"),
    ("P1 runs and runners 2", "P1 and 2 others"),
    ("runners 2 or P1 runs", "3 neighbours"),
  )

  (report, outing) = behind_three_bluffers("run when {rule}")
  expect motive_text(report.game, outing) == "saw {who} heading for the washing"
}

test "a bluff's captions say whom the bluffer saw, just if they were copying by name" {
  (rule, why, call) = each(
    (
      "P1 runs",
      "saw P1 heading for the washing, and strolled out with an empty basket",
      "P3 saw P1 heading for the washing, and strolled out with an empty basket!",
    ),
    (
      "runners 1",
      "strolled out with an empty basket",
      "P3 is off to the line... with an empty basket!",
    ),
  )

  (report, outing) = behind_three_bluffers("bluff when {rule}, run when seconds 999")
  expect motive_text(report.game, outing) == why
  expect outing_remark(report, outing).words == "{call} Oh, that's cynical."
}

test "someone who's seen at the door with an armful isn't heading for the washing" {
  game = season.play_season(regulars.field_with([]), 1, 12).highlight.game
  nell = game.outings.first_where(outing => game.players[outing.garden].name == "Nervous Nell")
    else panic("she goes in this match")
  pru = game.frames[nell.moment - 1][nell.decision.followed[0]]
  expect pru.activity == :carrying and pru.items.all(item => item.place != :line)
  expect motive_text(game, nell) == "saw Auntie Pru taking the washing in"
}

test "a lead change is called for whoever took it" {
  report = Report(1, helpers.mixed_match(each(0..20)))
  calls = remarks(report).filter(remark => remark.news is :lead | :decider)
  expect calls.size == report.lead_changes.size
  for at, change in report.lead_changes {
    // Each wording names the new leader first.
    named = calls[at].words.split('P').list()[1..].map(rest => rest[..1].to_int())
    expect calls[at].moment == change.moment and named == [change.to, change.from]
  }
}

test "the pundits count the dry washing as the scoreboard does" {
  var homecomings = 0, washouts = 0
  for seed in 0..20 {
    game = helpers.mixed_match(seed)
    for now in 1..=game.whistle() {
      for garden, player in game.frames[now] {
        (_, words) = incident(game, garden, now) else continue
        dry = player.items.count(item => item.points > 0)
        if words.contains("lost the lot") {
          expect dry == 0
          washouts += 1
        } else if words.contains(" dry") {
          expect words.contains("{dry} of 6 dry") or words.contains("on {dry} dry")
          if player.items.any(item => item.place == :indoors and item.is_wet) { homecomings += 1 }
        }
      }
    }
  }

  expect homecomings > 0 and washouts > 0
}

test "the Cup goes to the top of the league, and is shared by those who are level" {
  (runner_up, words) = each((9, "The Cup is shared by P0 and P1."), (8, "So P0 lifts the Cup."))
  var played = helpers.season_of(helpers.mixed_match(1))
  for at, points in [9, runner_up, 1] { played.league[at].points = points }
  expect sign_off(played).starts_with(words)
}

test "full time names a winner only if there is one" {
  conditions = helpers.conditions_for(1, 2)
  idle = "run when seconds 999"
  expect full_time(play.play(conditions, helpers.players_with([idle, idle]))).contains("washout")
  expect full_time(play.play(conditions, helpers.players_with([idle, "run when seconds 1"])))
    .contains("P1 wins")

  var level = play.play(conditions, helpers.players_with([idle, "run when seconds 1"]))
  for edit frame in level.frames { frame[0] = frame[1] }
  expect full_time(level).contains("dead heat")
}
