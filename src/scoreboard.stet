// The running score under each garden, and the match clock.
import markup
import ./film { Film }
import ./ground { Spot }
import ./laundry { item_at }
import ./lettering { fitted }
import ./play { Match }
import ./scenery { prop }
import ./washing

pub const height = 116

const digit_width = 16
const digit_spacing = 40  // on the strip in props.svg

// Shows a number for each moment, padded with zeros to the width of the largest.
fn counter(reel: Film, values: [Int]) -> Html {
  places = "{values.max() else 0}".size
  Html.join(List.filled_by(places, place => {
    unit = 10.pow(places - 1 - place)
    strip = reel.placed(:jump, "<use href='#digits'/>", now => Spot {
      x: 0,
      y: -(values[now] / unit % 10) * digit_spacing,
    })

    window: Html =
      "<g transform='translate({place * digit_width} 0)' clip-path='url(#window)'>{strip}</g>"
    window
  }))
}

// It counts moments, with a point before the last digit to make them seconds.
pub fn clock(game: Match, reel: Film) -> Html {
  point = ("{game.whistle()}".size - 1) * digit_width - 8
  digits = counter(reel, List.filled_by(game.frames.size, now => now))
  "<g class='clock' fill='#fff'>{digits}<circle cx='{point}' cy='1' r='2'/></g>"
}

// One small picture for each item, which is ticked when it's safe and dripping when it's wet.
fn tally(game: Match, reel: Film, garden: Int) -> Html {
  var parts = List<Html>()
  for at, peg in game.conditions.gardens[garden].pegs {
    scale = if peg.kind == :sheet { 0.45 } else { 0.8 }
    dry = laundry.shape(peg.kind, laundry.dry_colour(peg.kind, garden, at))
    soaked: Html = """
      <g class='g{garden}-{at}-wet'>
      <g transform='scale({scale})'>{laundry.shape(peg.kind, laundry.wet_colour)}</g>
      {prop("drop", Spot { x: 6, y: 22 }, "#2ea8ff")}</g>
      """

    ticked: Html = "<g class='g{garden}-{at}-indoors'>{prop("tick", Spot { x: 6, y: 22 })}</g>"
    wet = reel.shown(soaked, now => item_at(game, now, garden, at).is_wet)
    safe = reel.shown(ticked, now => {
      item = item_at(game, now, garden, at)
      item.place == :indoors and not item.is_wet
    })

    parts.push("""
      <g transform='translate({23 + at * 26} 81)'><g transform='scale({scale})'>{dry}</g>{wet}{safe}</g>
      """)
  }

  Html.join(parts)
}

pub fn panels(game: Match, reel: Film) -> Html {
  leaders = List.filled_by(game.frames.size, now => play.outright_leader(game.scores(now)))
  var parts = List<Html>()
  for garden, player in game.players {
    score = counter(reel, game.frames.map(frame => washing.score(frame[garden].items)))
    leading: Html = """
      <rect class='g{garden}-leads' x='4' y='4' width='172' height='{height - 6}' rx='6' fill='none'
        stroke='#ffd43b' stroke-width='3'/>{prop("crown", Spot { x: 148, y: 70 })}
      """

    parts.push("""
      <g transform='translate({garden * ground.garden_width} 0)' fill='#fff' text-anchor='middle'>
      <rect x='4' y='4' width='172' height='{height - 6}' rx='6' fill='#202b47'/>
      <rect x='4' y='4' width='172' height='24' rx='6' fill='{scenery.colour(garden)}'/>
      <g class='g{garden}-name' font-weight='bold'>{fitted(player.name, 90, 22, 16, 160)}</g>
      <g fill='#b9c6e4'>{fitted(player.habit.text(), 90, 42, 12, 172)}</g>
      <g class='g{garden}-score' transform='translate(66 71)'>{score}</g>
      {tally(game, reel, garden)}{reel.shown(leading, now => leaders[now] == garden)}</g>
      """)
  }

  Html.join(parts)
}
