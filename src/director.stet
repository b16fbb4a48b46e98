// The running order of the highlight.
import ./film { Film }
import ./season { Report }

// These are milliseconds of film for each moment of the match.
const quiet_pace = 70
const action_pace = 140

pub data Programme { reel: Film }

pub fn direct(report: Report) -> Programme {
  game = report.game
  var reel = Film()

  // Hurry through the part where everyone is just sitting there.
  first_move = game.outings.first()?.moment else game.conditions.storm.downpour
  action = max(first_move - 10, 0)
  _ = reel.roll(0, action, quiet_pace)
  _ = reel.roll(action, game.whistle(), action_pace)
  _ = reel.hold(game.whistle(), 4000)
  Programme { reel }
}
