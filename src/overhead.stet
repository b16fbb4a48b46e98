// What a witness saw, drawn from straight above, which is how sight is worked out. From the usual
// angle, a sight line that passes in front of a sheet or behind it looks as if it went through.
import markup
import ./figures
import ./ground { Garden, Segment, Spot }
import ./laundry
import ./neighbour { Neighbour }
import ./play { Match, Outing }
import ./scenery { prop }
import ./sight
import ./telestrator

fn path(line: Segment) -> Text { "M{line.from.x} {line.from.y}L{line.to.x} {line.to.y}" }

// The ground that a sheet hides from this eye, out to well beyond the terrace.
fn shadow(eye: Spot, sheet: Segment, width: Int) -> Html {
  reach = width / 5
  beyond = [sheet.to, sheet.from].map(end => {
    "L{end.x + (end.x - eye.x) * reach} {end.y + (end.y - eye.y) * reach}"
  })

  "<path d='{path(sheet)}{beyond.join("")}z'/>"
}

// Covers the whole stage with roofs and lawns, which are lit as far as the eye can see.
fn terrace(game: Match, frame: [Neighbour], eye: Spot) -> Html {
  (width, depth, roof) = (scenery.width(game), ground.garden_depth, scenery.sky_height)
  sheets = sight.hanging_sheets(game.conditions.gardens, frame)
  var plots = List<Html>()
  for garden in game.conditions.gardens {
    plots.push("""
      <path d='M{garden.left} 0V{-roof}' stroke='#3c4252' stroke-width='4'/>
      {prop("fence", Spot { x: garden.left, y: 0 })}{prop("pool", garden.pool)}
      <path d='{path(garden.line)}' stroke='#f4f1e6'/>
      """)
  }

  """
    <rect width='{width}' height='{depth}' fill='#9bd674'/>
    <g class='plan-shade' fill='#3f7a36'>{sheets.map(sheet => shadow(eye, sheet, width))}</g>
    <rect y='{-roof}' width='{width}' height='{roof}' fill='#566074'/>
    <rect y='{depth}' width='{width}' height='{figures.head_height}' fill='#24491e'/>{plots}
    """
}

// The star goes under all the washing, as it does on the terrace.
fn person(game: Match, player: Neighbour, garden: Int, is_starred: Bool) -> Html {
  star: Html = if is_starred { "<g transform='scale(2.4)'>{prop("star")}</g>" } else { "" }
  if player.activity == :indoors { return star }
  is_strolling = player.activity is :bluffing | :sauntering_back
  basket: Html = if is_strolling { prop("basket", Spot { x: -21, y: 48 }) } else { "" }
  """
    {star}<circle r='13' fill='{scenery.colour(garden)}' stroke='#27304a'/>
    <g transform='scale(.8)'>{figures.head(game.players[garden].habit)}{basket}</g>
    """
}

// It comes to a point at each peg, so that a line which only just clears it is seen to.
fn billowing(sheet: Segment) -> Html {
  (from, to) = (sheet.from, sheet.to)
  (x, y) = ((from.x + to.x) / 2, (from.y + to.y) / 2)
  outline = "M{from.x} {from.y}Q{x - 5} {y - 6} {to.x} {to.y}Q{x + 5} {y + 6} {from.x} {from.y}"
  "<path d='{outline}' stroke='#27304a' stroke-width='.8'/>"
}

fn wash(layout: Garden, player: Neighbour, garden: Int) -> Html {
  var parts = List<Html>()
  for at, item in player.items {
    colour: Str = if item.is_wet {
      laundry.wet_colour
    } else {
      laundry.dry_colour(item.kind, garden, at)
    }

    spot = match item.place {
      :line => layout.pegs[at].middle()
      :arms => Spot { x: player.spot.x - 15 + at * 6, y: player.spot.y + 15 }
      :pool => Spot { x: layout.pool.x - 15 + at * 6, y: layout.pool.y }
      :indoors => continue
    }

    drawing: Html = if item.place != :line {
      "<circle cx='{spot.x}' cy='{spot.y}' r='{3 + item.kind.rate}' stroke='#27304a' stroke-width='.8'/>"
    } else if item.kind == :sheet {
      billowing(layout.pegs[at].span)
    } else {
      "<use href='#{item.kind}' transform='translate({spot.x} {spot.y - 4}) scale(.4)'/>"
    }

    parts.push("<g class='plan-g{garden}-{at}-{item.place.name}' fill='{colour}'>{drawing}</g>")
  }

  Html.join(parts)
}

// The plan of the moment when a follower looked. It's drawn at head height, so that faces stay
// where they were when the picture cuts to it.
pub fn plan(game: Match, follower: Outing, culprit: Int?, starred: Int?) -> Html {
  frame = game.frames[follower.moment - 1]
  eye = frame[follower.garden].spot
  var people = List<Html>(), washes = List<Html>()
  for garden, player in frame {
    ring: Html = if culprit == garden { telestrator.small_ring() } else { "" }
    people.push("""
      <g class='plan-g{garden}' transform='translate({player.spot.x} {player.spot.y})'>
      {person(game, player, garden, starred == garden)}{ring}</g>
      """)

    washes.push(wash(game.conditions.gardens[garden], player, garden))
  }

  runners = follower.decision.followed.map(garden => frame[garden].spot)
  """
    <g class='plan' transform='translate(0 {-figures.head_height})'>
    {terrace(game, frame, eye)}{people}{washes}{telestrator.sight_lines(eye, runners)}</g>
    """
}

// This stays on the screen, under the badge.
pub fn key() -> Html {
  sample = billowing(Segment { from: Spot { x: 22, y: 67 }, to: Spot { x: 66, y: 67 } })
  """
    <rect x='12' y='52' width='440' height='30' rx='6' fill='#101728'/>
    <g font-size='16' fill='#fff'>{sample}
    <text x='76' y='73'>A sheet, from above. It hides what's in its shadow.</text></g>
    """
}
