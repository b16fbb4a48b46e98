import ./helpers

fn direct_match(report: Report) -> Programme {
  league = report.game.players.map(entrant => season.Standing { entrant })
  direct(Season { storms: 1, matches: 1, league, highlight: report })
}

test "the ring is on whoever started it, and sight lines are only drawn for their followers" {
  report = Report(1, helpers.mixed_match(each(0..20)))
  stampede = report.stampede else panic("the cloud watcher always goes")
  graphics = direct_match(report).cues.map(cue => cue.graphic)
  expect graphics.filter(graphic => graphic is :ring(_)) == [:ring(stampede.start.garden)]
  expect graphics.filter_map(graphic => if graphic is :sight_lines(of) { of } else { none })
    == stampede.followers
  expect graphics.has(:stamp("GUILTY")) == not stampede.followers.is_empty()
}

test "with nobody out of their deckchair, there's no inquiry" {
  players = helpers.players_with(["run when runners 1", "run when runners 1"])
  report = Report(1, play.play(helpers.conditions_for(1, 2), players))
  expect not direct_match(report).cues.any(cue => cue.graphic is :ring(_) | :stamp(_))
}

test "an outing at any time from the first second to the whistle can be replayed" {
  conditions = helpers.conditions_for(1, 2)
  seconds = each(1..=conditions.storm.whistle / 10)
  players = helpers.players_with(["run when seconds {seconds}", "run when runners 1"])
  programme = direct_match(Report(1, play.play(conditions, players)))
  expect programme.cues.all(cue => 0 <= cue.span.start < cue.span.end <= programme.reel.length)
}
