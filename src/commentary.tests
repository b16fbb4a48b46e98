import ./helpers

test "captions come one at a time, with long enough to read, and the start and the last lead change are called" {
  report = Report(1, helpers.mixed_match(each(0..20)))
  var reel = Film()
  span = reel.roll(0, report.game.whistle(), 140)
  captions = live(report, reel, span)
  for at, caption in captions {
    expect caption.span.end - caption.span.start >= reading_time
    expect caption.span.end <= (captions.get(at + 1)?.span.start else span.end)
  }

  start = report.stampede?.start else panic("the cloud watcher always goes")
  expect captions.any(caption => caption.words == outing_remark(report, start).words)
  if remarks(report).last_where(remark => remark.news == :decider) is some(decider) {
    expect captions.any(caption => caption.words == decider.words)
  }
}

test "the pundits give the real reason for an outing" {
  var conditions = helpers.conditions_for(1, 4)
  for edit exposure in conditions.storm.exposures { exposure.pigeon = none }
  conditions.storm.exposures[0].pigeon = 35
  rules = ["run when drops 1", "run when drops 1", "run when clouds 9", "run when seconds 1"]
  game = play.play(conditions, helpers.players_with(rules))
  expect game.outings.sorted_by(outing => outing.garden).map(outing => motive(game, outing)) == [
    "mistook a pigeon's offering for rain",
    "felt a drop",
    "didn't like the look of that cloud",
    "went by the clock",
  ]
}

test "full time names a winner only if there is one" {
  conditions = helpers.conditions_for(1, 2)
  idle = "run when seconds 999"
  expect full_time(play.play(conditions, helpers.players_with([idle, idle]))).contains("washout")
  expect full_time(play.play(conditions, helpers.players_with([idle, "run when seconds 1"])))
    .contains("P1 wins")
}
