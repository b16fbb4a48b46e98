import ./form
import ./habits
import ./helpers

fn direct_match(game: Match) -> Programme { direct(helpers.season_of(game)) }

test "the ring is on whoever started it, and sight lines are only drawn for their followers" {
  played = helpers.season_of(helpers.mixed_match(each(0..20)))
  stampede = played.highlight.stampede else panic("the cloud watcher always goes")
  graphics = direct(played).cues.map(cue => cue.graphic)
  expect graphics.filter(graphic => graphic is :ring(_)) == [:ring(stampede.start.garden)]
  expect graphics.filter_map(graphic => if graphic is :sight_lines(of) { of } else { none })
    == stampede.followers
  expect graphics.has(:stamp("GUILTY")) == not stampede.followers.is_empty()
}

test "a freeze frame is as long for a bluffer who copies by name as for any other witness" {
  copier = each("run when runners 1", "bluff when P0 runs, run when seconds 999")
  players = helpers.players_with(["run when seconds 1", copier])
  programme = direct_match(play.play(helpers.conditions_for(1, 2), players))
  freezes = programme.cues.filter(cue => cue.graphic is :sight_lines(_))
  expect freezes.map(cue => cue.span.end - cue.span.start) == [1600]
}

test "with nobody out of their deckchair, there's no inquiry" {
  players = helpers.players_with(["run when runners 1", "run when runners 1"])
  programme = direct_match(play.play(helpers.conditions_for(1, 2), players))
  expect not programme.cues.any(cue => cue.graphic is :ring(_) | :stamp(_))
}

test "an outing at any time from the first second to the whistle can be replayed" {
  conditions = helpers.conditions_for(1, 2)
  seconds = each(1..=conditions.storm.whistle / 10)
  players = helpers.players_with(["run when seconds {seconds}", "run when runners 1"])
  programme = direct_match(play.play(conditions, players))
  expect programme.cues.all(cue => 0 <= cue.span.start < cue.span.end <= programme.reel.length)
}

test "whenever the favourite runs, or if they don't, there's time to read why and the cost" {
  conditions = helpers.conditions_for(1, 6)
  seconds = each(1..=conditions.storm.whistle / 10 + 1)
  theirs = habits.parse_entrant("Gran: bluff when seconds 2, run when seconds {seconds}")
  game = play.play(conditions, helpers.mixed_players() + [theirs])
  programme = direct(Season {
    ..helpers.season_of(game),
    form: form.Form { entrant: theirs, matches: [form.Performance(game, 5)] },
  })

  why = if seconds * 10 <= game.whistle() {
    "Gran went by the clock, and ran at {seconds}.0 on 'seconds {seconds}'."
  } else {
    "Gran never ran, Peg. Still waiting for 'seconds {seconds}'."
  }

  for words in [why, "Gran kept {game.scores(game.whistle())[5].with_commas()} points"] {
    span = try programme.captions.first_where(caption => caption.words.starts_with(words))?.span
    expect span.end - span.start >= 2500
    expect programme.captions.count(
      each => each.span.start < span.end and span.start < each.span.end
    ) == 1
  }
}
