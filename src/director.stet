// The running order of a film: the title, the match, the inquiry and the league table.
import ./camera { Camera }
import ./commentary { Caption, Pundit }
import ./film { Film, Span }
import ./inquiry { Stampede }
import ./neighbour { Neighbour }
import ./play { Match, Outing }
import ./report { Report }
import ./results
import ./scenery
import ./season { Season }

// These are milliseconds of film for each moment of the match.
const quiet_pace = 55
const action_pace = 140
const aftermath_pace = 30
const slow_pace = 380

// The inquiry hears from this many followers, and takes the rest as read.
const most_witnesses = 4

// What's laid over the picture.
pub type Graphic =
  | title
  | league_table
  | badge(Text)
  | ring(Int)            // round this garden's owner
  | sight_lines(Outing)  // seen from overhead
  | stamp(Text)

pub data Cue { span: Span, graphic: Graphic }

pub data Programme {
  reel: Film,
  camera: Camera,
  captions: List<Caption> = [],
  cues: List<Cue> = [],
}

fn Programme.say(edit self, span: Span, pundit: Pundit, take words: Text) {
  @captions.push(Caption { span, pundit, words })
}

fn Programme.cue(edit self, span: Span, take graphic: Graphic) { @cues.push(Cue { span, graphic }) }

fn Programme.since(self, start: Int) -> Span { Span { start, end: @reel.length } }

// Turns the camera on these gardens' owners, wherever they go between two moments.
fn Programme.close_in(edit self, game: Match, gardens: [Int], from: Int, to: Int) {
  spots = game.frames[from..to + 1].flat_map(frame => gardens.map(garden => frame[garden].spot))
  @camera.move(@reel.length, camera.framing(spots, scenery.width(game)))
}

// The first and last moments of a slow-motion look at someone setting off.
fn around(game: Match, outing: Outing) -> (Int, Int) {
  (max(outing.moment - 5, 0), min(outing.moment + 7, game.whistle()))
}

fn is_in_play(player: Neighbour) -> Bool {
  player.items.any(item => item.place != :indoors and not item.is_wet)
}

fn Programme.show_match(edit self, report: Report) {
  game = report.game
  start = @reel.length

  // Hurry through the parts before anyone has moved, and after everything is settled.
  first_move = game.outings.first()?.moment else game.conditions.storm.downpour
  action = max(first_move - 10, 0)
  moments_in_play = game.frames.count(frame => frame.any(player => is_in_play(player)))
  settled = (moments_in_play + 20).clamp(action, game.whistle())
  _ = @reel.roll(0, action, quiet_pace)
  _ = @reel.roll(action, settled, action_pace)
  _ = @reel.roll(settled, game.whistle(), aftermath_pace)
  @captions.append(commentary.live(report, @reel, @since(start)))
  @cue(@since(start), :badge("MATCH {report.number}"))

  full_time = @reel.hold(game.whistle(), 3500)
  @say(full_time, :peg, commentary.full_time(game))
  @cue(full_time, :badge("FULL TIME"))
}

// These captions have shots of their own, so that no other news can crowd them out.
fn Programme.show_favourite(edit self, game: Match, garden: Int) {
  reckoning = @reel.hold(game.whistle(), 4000)
  @say(reckoning, :peg, commentary.kept_and_lost(game, garden))
  @cue(reckoning, :badge("FULL TIME"))

  start = @reel.length
  if game.real_run(garden) is some(run) {
    (from, to) = around(game, run)
    _ = @reel.roll(from, to, slow_pace)
    _ = @reel.hold(to, 1000)
    @cue(@since(start), :badge("ACTION REPLAY"))
  } else {
    @cue(@reel.hold(game.whistle(), 4000), :badge("FULL TIME"))
  }

  @say(@since(start), :les, commentary.why_they_ran(game, garden))
}

fn Programme.show_inquiry(edit self, report: Report, stampede: Stampede) {
  game = report.game
  culprit = stampede.start
  name = game.players[culprit.garden].name
  (from, to) = around(game, culprit)
  start = @reel.length

  // Only the wide shot has room for both a deckchair and the sky.
  if not commentary.motive(game, culprit).is_overhead {
    @close_in(game, [culprit.garden], from, to)
  }

  @say(@reel.hold(from, 2600), :peg, "The stewards want another look. Who started all that?")
  why = commentary.motive_text(game, culprit)
  @say(@reel.roll(from, to, slow_pace), :les, "Watch this, Peg. {name} {why}.")
  for follower in stampede.followers.first_items(most_witnesses) { @hear_witness(game, follower) }

  @close_in(game, [culprit.garden], to, to)
  verdict = @reel.hold(to, 4200)
  @say(verdict, :peg, "The verdict: {results.verdict(report)}")
  stamp = if stampede.followers.is_empty() { "NO STAMPEDE" } else { "GUILTY" }
  @cue(Span { start: verdict.start + 900, end: verdict.end }, :stamp(stamp))
  @cue(Span { start: start + 1500, end: verdict.end }, :ring(culprit.garden))
  @cue(@since(start), :badge("STEWARDS' INQUIRY: SLOW MOTION"))
}

// Freezes on what a follower saw, and then lets them go.
fn Programme.hear_witness(edit self, game: Match, follower: Outing) {
  looked = follower.moment - 1
  (from, to) = (max(looked - 3, 0), min(looked + 4, game.whistle()))
  start = @reel.length
  @close_in(game, follower.decision.followed + [follower.garden], from, to)
  _ = @reel.roll(from, looked, slow_pace)
  @cue(@reel.hold(looked, 1600), :sight_lines(follower))
  _ = @reel.roll(looked, to, slow_pace)
  name = game.players[follower.garden].name
  @say(@since(start), :les, "Freeze it there! {name} {commentary.motive_text(game, follower)}.")
}

pub fn direct(played: Season) -> Programme {
  report = played.featured()
  var programme = Programme { reel: Film(), camera: Camera() }
  opening = programme.reel.hold(0, 3500)
  programme.cue(opening, :title)
  programme.say(
    opening,
    :peg,
    "Welcome to the terrace. Washing scores while it hangs, and nothing if it gets wet.",
  )

  programme.show_match(report)
  if played.starred_garden() is some(garden) { programme.show_favourite(report.game, garden) }
  if report.stampede is some(stampede) { programme.show_inquiry(report, stampede) }

  closing = programme.reel.hold(report.game.whistle(), 12_000)
  programme.cue(closing, :league_table)
  programme.say(closing, :les, commentary.sign_off(played))
  programme
}
