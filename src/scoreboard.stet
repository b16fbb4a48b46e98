// The running score under each garden, and the match clock.
import markup
import ./film { Film }
import ./ground { Spot }
import ./laundry { item_at }
import ./lettering { legible }
import ./play { Match }
import ./report { Report }
import ./scenery { prop }
import ./washing

pub const height = 116

const digit_width = 16
const digit_spacing = 40  // on the strip in props.svg

// Shows a number for each moment, with its last digit at x = 0.
fn counter(reel: Film, values: [Int], has_tenths: Bool = false) -> Html {
  blank = 10  // just past the end of the strip
  var windows = List<Html>()
  for place in reverse 0.."{values.max() else 0}".size {
    unit = 10.pow(place)
    is_tenths_or_units = place == 0 or (place == 1 and has_tenths)
    strip = reel.placed(:jump, "<use href='#digits'/>", now => {
      digit = if values[now] < unit and not is_tenths_or_units {
        blank
      } else {
        values[now] / unit % 10
      }

      Spot { x: 0, y: -digit * digit_spacing }
    })

    x = -place * digit_width - if has_tenths and place > 0 { 8 } else { 0 }
    windows.push("<g transform='translate({x} 0)' clip-path='url(#window)'>{strip}</g>")
  }

  if has_tenths { windows.push("<circle cx='-12' cy='-2' r='2.2'/>") }
  Html.join(windows)
}

// The lead changes so far, and the time in seconds. Its right edge is at x = 0.
pub fn clock(report: Report, reel: Film) -> Html {
  moments = List.filled_by(report.game.frames.size, now => now)
  changes = moments.map(now => report.lead_changes.count(change => change.moment <= now))
  """
    <rect x='-262' width='262' height='34' rx='6' fill='#101728'/>
    <text x='-250' y='22' font-size='13' font-weight='bold' fill='#ffd43b'>LEAD CHANGES</text>
    <g class='changes' transform='translate(-116 26) scale(.85)' fill='#ffd43b'>{counter(reel, changes)}</g>
    <g class='clock' transform='translate(-18 26) scale(.85)' fill='#fff'>
    {counter(reel, moments, has_tenths: true)}</g>
    """
}

// One small picture for each item, which is ticked when it's safe and dripping when it's wet.
fn tally(game: Match, reel: Film, garden: Int) -> Html {
  var parts = List<Html>()
  for at, peg in game.conditions.gardens[garden].pegs {
    scale = if peg.kind == :sheet { 0.45 } else { 0.8 }
    dry = laundry.shape(peg.kind, laundry.dry_colour(peg.kind, garden, at))
    soaked: Html = """
      <g class='g{garden}-{at}-wet'>
      <g transform='scale({scale})'>{laundry.shape(peg.kind, laundry.wet_colour)}</g>
      {prop("drop", Spot { x: 6, y: 22 }, "#2ea8ff")}</g>
      """

    ticked: Html = "<g class='g{garden}-{at}-indoors'>{prop("tick", Spot { x: 6, y: 22 })}</g>"
    wet = reel.shown(soaked, now => item_at(game, now, garden, at).is_wet)
    safe = reel.shown(ticked, now => {
      item = item_at(game, now, garden, at)
      item.place == :indoors and not item.is_wet
    })

    parts.push("""
      <g transform='translate({23 + at * 26} 81)'><g transform='scale({scale})'>{dry}</g>{wet}{safe}</g>
      """)
  }

  Html.join(parts)
}

pub fn panels(game: Match, reel: Film, starred: Int?) -> Html {
  leaders = List.filled_by(game.frames.size, now => game.leader(now))
  var parts = List<Html>()
  for garden, player in game.players {
    score = counter(reel, game.frames.map(frame => washing.score(frame[garden].items)))
    leading: Html = """
      <rect class='g{garden}-leads' x='4' y='4' width='172' height='{height - 6}' rx='6' fill='none'
        stroke='#ffd43b' stroke-width='3'/>{prop("crown", Spot { x: 148, y: 70 })}
      """

    star: Html = if garden == starred { prop("star", Spot { x: 30, y: 61 }) } else { "" }
    parts.push("""
      <g transform='translate({garden * ground.garden_width} 0)' fill='#fff' text-anchor='middle'>
      <rect x='4' y='4' width='172' height='{height - 6}' rx='6' fill='#202b47'/>
      <rect x='4' y='4' width='172' height='24' rx='6' fill='{scenery.colour(garden)}'/>
      <g class='g{garden}-name' font-weight='bold'>{legible(player.name, 90, 22, 16, 160, 2)}</g>
      <g fill='#b9c6e4'>{legible(player.habit.text(), 90, 42, 12, 172, 2)}</g>
      <g class='g{garden}-score' transform='translate(112 71)'>{score}</g>
      {star}{tally(game, reel, garden)}{reel.shown(leading, now => leaders[now] == garden)}</g>
      """)
  }

  Html.join(parts)
}
