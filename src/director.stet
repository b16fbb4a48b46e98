// The running order of the highlight.
import ./commentary { Caption, Pundit }
import ./film { Film, Span }
import ./season { Report }

// These are milliseconds of film for each moment of the match.
const quiet_pace = 70
const action_pace = 140

pub data Programme { reel: Film, captions: List<Caption> = [] }

fn Programme.say(edit self, span: Span, pundit: Pundit, take words: Text) {
  @captions.push(Caption { span, pundit, words })
}

fn Programme.show_match(edit self, report: Report) {
  game = report.game

  // Hurry through the part where everyone is just sitting there.
  first_move = game.outings.first()?.moment else game.conditions.storm.downpour
  action = max(first_move - 10, 0)
  quiet = @reel.roll(0, action, quiet_pace)
  busy = @reel.roll(action, game.whistle(), action_pace)
  @captions.append(commentary.live(report, @reel, Span { start: quiet.start, end: busy.end }))
  @say(@reel.hold(game.whistle(), 3500), :peg, commentary.full_time(game))
}

pub fn direct(report: Report) -> Programme {
  var programme = Programme { reel: Film() }
  programme.show_match(report)
  programme
}
