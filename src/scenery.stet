// The terrace and its weather. These are drawn in the ground's own coordinates, with height going
// up the picture.
import markup
import ./film { Film }
import ./ground { Garden, Spot }
import ./play { Match }
import ./weather { Cloud }

pub const sky_height = 310
pub const line_height = 62

const cloud_level = -235

const colours: List<Text> = [
  "#e5484d", "#2f7de1", "#f5a623", "#9b59d0", "#14a89a", "#f06eaa", "#7a9a1e", "#d9691f", "#5b6ee8",
]

// The colour of a garden's door, deckchair, scoreboard and owner.
pub fn colour(garden: Int) -> Str { colours[garden % colours.size] }

pub fn prop(name: Literal, spot: Spot = Spot { x: 0, y: 0 }, tint: Str = "#fff") -> Html {
  "<use href='#{name}' x='{spot.x}' y='{spot.y}' fill='{tint}'/>"
}

pub fn width(game: Match) -> Int { game.players.size * ground.garden_width }

pub fn backdrop(game: Match) -> Html {
  var parts = List<Html>()
  for index, garden in game.conditions.gardens {
    parts.push(prop("house", Spot { x: garden.left, y: 0 }, colour(index)))
  }

  for index in 0..=game.players.size {
    parts.push(prop("fence", Spot { x: index * ground.garden_width, y: 0 }))
  }

  for index, garden in game.conditions.gardens { parts.push(furniture(garden, index)) }
  """
    <rect y='{-sky_height}' width='{width(game)}' height='{sky_height}' fill='url(#sky)'/>
    <circle cx='{width(game) - 250}' cy='-232' r='44' fill='#fff3b0' opacity='.5'/>
    <circle cx='{width(game) - 250}' cy='-232' r='32' fill='#ffdf4d'/>
    <rect width='{width(game)}' height='{ground.garden_depth}' fill='url(#mown)'/>
    {parts}
    """
}

fn furniture(garden: Garden, index: Int) -> Html {
  (near, far) = (garden.line.from, garden.line.to)
  ornament: Literal = if index % 3 == 1 { "gnome" } else { "flowers" }
  border = Spot { x: garden.left + 60 + index * 17 % 40, y: 273 }
  """
    {prop("pool", garden.pool)}{prop(ornament, border)}
    <path d='M{near.x} {near.y}v{-line_height - 5}M{far.x} {far.y}v{-line_height - 5}'
      stroke='#59606e' stroke-width='4' stroke-linecap='round'/>
    <path d='M{near.x} {near.y - line_height}L{far.x} {far.y - line_height}'
      stroke='#f4f1e6' stroke-width='1.5'/>
    """
}

// Drawn over everything else, since clouds shade the gardens and rain falls in front of them.
pub fn weather_over(game: Match, reel: Film) -> Html {
  storm = game.conditions.storm
  var parts: List<Html> = [downpour(game, reel)]
  for cloud in storm.clouds {
    shape = cloud_shape(cloud, storm.wind)
    parts.push(reel.placed(:glide, shape, now => Spot {
      x: (now - cloud.arrives) * storm.wind,
      y: 0,
    }))
  }

  Html.join(parts)
}

// Its leading edge is at x = 0.
fn cloud_shape(cloud: Cloud, wind: Int) -> Html {
  length = (cloud.leaves - cloud.arrives) * wind
  grey = 275 - cloud.darkness * 24
  last = length / 44
  var puffs = List<Html>()
  for puff in 0..=last {
    radius = if puff == 0 or puff == last { 28 } else { 36 + (puff * 7 + cloud.arrives) % 17 }
    x = -22 - puff * (length - 44) / last
    puffs.push("<circle cx='{x}' cy='{cloud_level + 36 - radius + puff % 2 * 6}' r='{radius}'/>")
  }

  // Four faint shadows, a little apart, make one with soft edges.
  var shadows = List<Html>()
  for shift in -24..=24 by 16 {
    depth = sky_height + ground.garden_depth
    shadows.push("<rect x='{shift - length}' y='{-sky_height}' width='{length}' height='{depth}'/>")
  }

  """
    <g fill='#14203c' fill-opacity='{F64(cloud.darkness * 7) / 1000.0}'>{shadows}</g>
    <g fill='rgb({grey},{grey + 5},{grey + 20})'>{puffs}</g>
    """
}

// One huge sheet of raindrops slides down and along, and is cut off at the clouds.
fn downpour(game: Match, reel: Film) -> Html {
  storm = game.conditions.storm
  fall_speed = 56
  (length, height) = (storm.whistle * storm.wind, storm.whistle * fall_speed)
  drops: Html =
    "<rect x='{-length}' y='{-height}' width='{length}' height='{height * 2}' fill='url(#rain)'/>"
  falling = reel.placed(:glide, drops, now => Spot {
    x: (now - storm.downpour) * storm.wind,
    y: (now - storm.downpour) * fall_speed,
  })

  depth = ground.garden_depth - cloud_level
  """
    <clipPath id='under-clouds'><rect y='{cloud_level}' width='{width(game)}' height='{depth}'/></clipPath>
    <g clip-path='url(#under-clouds)'>{falling}</g>
    """
}
