// Draws the washing. An item has one drawing for each place where it can be, and its class says
// which, as in g2-3-line for the item from garden 2's peg 3.
import markup
import ./film { Film }
import ./ground { Spot }
import ./neighbour
import ./play { Match }
import ./scenery
import ./washing { Item, Kind }

pub const wet_colour = "#4a6f9e"

const sheet_colours: List<Text> = ["#ffffff", "#fff0f4", "#fffbe0", "#f1edff"]
const clothes_colours: List<Text> = ["#ff5d5d", "#ffd43b", "#ff8fd0", "#ff9838", "#c58cff"]

const flutter: Html = """
  <animateTransform attributeName='transform' type='skewX' values='0;7;2;5;0' dur='2.2s'
    repeatCount='indefinite'/>
  """

pub fn item_at(game: Match, moment: Int, garden: Int, peg: Int) -> Item {
  game.frames[moment][garden].items[peg]
}

pub fn dry_colour(kind: Kind, garden: Int, peg: Int) -> Str {
  colours = if kind == :sheet { sheet_colours } else { clothes_colours }
  colours[(garden * 2 + peg) % colours.size]
}

pub fn shape(kind: Kind, colour: Str) -> Html { "<use href='#{kind}' fill='{colour}'/>" }

pub fn on_line(game: Match, reel: Film, garden: Int) -> Html {
  var parts = List<Html>()
  for at, peg in reverse game.conditions.gardens[garden].pegs {
    drip =
      scenery.prop("drop", Spot { x: 0, y: if peg.kind == :sheet { 58 } else { 34 } }, "#59c2ff")
    wet = reel.shown(
      "{shape(peg.kind, wet_colour)}{drip}",
      now => item_at(game, now, garden, at).is_wet,
    )

    // The skew lays it along the line.
    hanging: Html = """
      <g class='g{garden}-{at}-line'
        transform='translate({peg.middle().x} {peg.middle().y - scenery.line_height}) skewY(-39)'><g>
      {flutter}{shape(peg.kind, dry_colour(peg.kind, garden, at))}{wet}</g></g>
      """

    parts.push(reel.shown(hanging, now => item_at(game, now, garden, at).place == :line))
  }

  Html.join(parts)
}

// Where the top of an armful is drawn. Eye level is at the figure's eyes, and what's above it
// towers.
fn pile_top(height: Int) -> Int {
  -18 - height * 13 / 10 - max(height - neighbour.eye_level, 0) * 4
}

// Drawn from the carrier's feet, as they face right.
pub fn in_arms(game: Match, reel: Film, garden: Int) -> Html {
  var parts = List<Html>()
  for at, peg in game.conditions.gardens[garden].pegs {
    snatched =
      game.frames.first_where(frame => frame[garden].items[at].place == :arms) else continue
    height = washing.armful_height(snatched[garden].items)
    (top, bottom) = (pile_top(height), pile_top(height - peg.kind.bulk))
    width = 18 + peg.kind.width / 3
    (x, thickness) = (17 - width / 2 + at % 2 * 3, bottom - top + 1)
    bundle: Html = """
      <rect x='{x}' y='{top}' width='{width}' height='{thickness}' rx='4' stroke='#27304a'
        stroke-opacity='.5'/>
      """

    wet = reel.shown("<g fill='{wet_colour}'>{bundle}</g>", now => {
      item_at(game, now, garden, at).is_wet
    })

    carried: Html =
      "<g class='g{garden}-{at}-arms' fill='{dry_colour(peg.kind, garden, at)}'>{bundle}{wet}</g>"
    parts.push(reel.shown(carried, now => item_at(game, now, garden, at).place == :arms))
  }

  Html.join(parts)
}

// A spilled item is flung up in an arc, and comes down in the water.
pub fn in_pool(game: Match, reel: Film, garden: Int) -> Html {
  flight_time = 8
  layout = game.conditions.gardens[garden]
  var parts = List<Html>()
  for at, peg in layout.pegs {
    spilled = game.frames.find_where(frame => frame[garden].items[at].place == :pool) else continue
    sodden: Html = """
      <g class='g{garden}-{at}-pool' transform='scale(.7 .5) translate(0 -18)'>
      {shape(peg.kind, dry_colour(peg.kind, garden, at))}</g>
      """

    spinning = reel.turned(sodden, now => (now - spilled).clamp(0, flight_time) * 45)
    flying = reel.placed(:glide, spinning, now => {
      flown = (now - spilled).clamp(0, flight_time)
      height = (flight_time - flown) * (6 + flown * at)
      Spot { x: layout.pool.x + (at % 3 - 1) * flown * 3 / 2, y: layout.pool.y - height }
    })

    parts.push(reel.shown(flying, now => item_at(game, now, garden, at).place == :pool))
  }

  Html.join(parts)
}
