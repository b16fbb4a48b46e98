// Draws the neighbours, and what lands on their heads.
import markup
import ./film { Film }
import ./ground { Spot }
import ./habits { Habit }
import ./laundry
import ./neighbour { Neighbour }
import ./play { Match }
import ./scenery { prop }

pub const head_height = 50

type Headgear = shades | binoculars | bald | bowler | frizz | curlers | headscarf

// People look like their habits, so an entrant is dressed without being asked.
fn headgear(habit: Habit) -> Headgear {
  if not habit.bluff.parts.is_empty() { return :shades }
  triggers = habit.run.parts[0]
  if triggers.size > 1 { return :headscarf }
  match triggers[0] {
    :at_least(:clouds, _) => :binoculars
    :at_least(:drops, _) => :bald
    :at_least(:seconds, _) => :bowler
    :at_least(:runners, 1) | :runs(_) => :frizz
    :at_least(:runners, _) => :curlers
  }
}

pub fn head(habit: Habit) -> Html { "<use href='#face'/><use href='#{headgear(habit)}'/>" }

// Someone in a deckchair leans back.
fn head_spot(player: Neighbour) -> Spot {
  (back, down) = if player.activity == :sitting { (12, 5) } else { (0, 0) }
  Spot { x: player.spot.x + back, y: player.spot.y - head_height + down }
}

// Returns -1 or 1 for each moment. In a deckchair, people face upwind.
fn facings(game: Match, garden: Int) -> List<Int> {
  var list: List<Int> = [-1]
  for now in 1..=game.whistle() {
    player = game.frames[now][garden]
    moved = (player.spot.x - game.frames[now - 1][garden].spot.x).sign()
    heading = if moved == 0 { list[now - 1] } else { moved }
    list.push(if player.activity == :sitting { -1 } else { heading })
  }

  list
}

// Returns the angle of a leg. `side` is 1 or -1.
fn stride_angle(game: Match, garden: Int, now: Int, side: Int) -> Int {
  player = game.frames[now][garden]
  is_moving = now > 0 and player.spot != game.frames[now - 1][garden].spot
  flailing = side * (now % 2 * 84 - 42)
  match player.activity {
    :sitting => -62 + side * 8
    :startled => side * 40
    :bluffing | :sauntering_back => side * [0, 22, 0, -22][now % 4]
    :floundering => flailing
    :fetching | :carrying | :indoors => if is_moving { flailing } else { side * 8 }
  }
}

fn legs(game: Match, reel: Film, garden: Int) -> Html {
  left = reel.turned(prop("leg"), now => stride_angle(game, garden, now, -1))
  right = reel.turned(prop("leg"), now => stride_angle(game, garden, now, 1))
  "{left}{right}"
}

// Drawn from the feet, facing right.
fn body(game: Match, reel: Film, garden: Int) -> Html {
  basket = reel.shown(prop("basket"), now => {
    game.frames[now][garden].activity is :bluffing | :sauntering_back
  })

  upright: Html = """
    <g transform='translate(0 -19)'>{legs(game, reel, garden)}</g>
    <rect x='-11' y='-41' width='22' height='26' rx='9' fill='{scenery.colour(garden)}'
      stroke='#27304a' stroke-opacity='.6'/>
    <g transform='translate(0 {-head_height})'>{head(game.players[garden].habit)}</g>
    {basket}{laundry.in_arms(game, reel, garden)}
    <path d='M-1 -34q1 13 15 13' fill='none' stroke='#f4c7a1' stroke-width='5' stroke-linecap='round'/>
    """

  reel.turned(upright, now => {
    player = game.frames[now][garden]
    if player.is_blind() { return now % 2 * 16 - 14 }
    match player.activity {
      :sitting => -14
      :fetching | :carrying => 9
      else => 0
    }
  })
}

fn on_foot(game: Match, reel: Film, garden: Int) -> Html {
  facing = facings(game, garden)
  turned = reel.placed(:flip, body(game, reel, garden), now => Spot { x: facing[now], y: 1 })
  lifted = reel.placed(:glide, turned, now => {
    player = game.frames[now][garden]
    leap = 3 * player.pause * (neighbour.reaction_time + 1 - player.pause)
    Spot {
      x: 0,
      y: match player.activity {
        :sitting => 4
        :startled => -leap
        else => 0
      },
    }
  })

  overhead = Spot { x: 0, y: -head_height - 46 }
  frights = game.outings.filter(each => each.garden == garden and not each.decision.is_bluff)
  alarm =
    reel.shown(prop("alarm", overhead), now => frights.any(each => 0 <= now - each.moment < 8))
  tune =
    reel.shown(prop("whistling", overhead), now => game.frames[now][garden].activity == :bluffing)
  figure: Html = """
    <ellipse class='g{garden}-feet' rx='13' ry='4' fill='#14301a' opacity='.25'/>{lifted}{alarm}{tune}
    """

  placed = reel.placed(:glide, figure, now => game.frames[now][garden].spot)
  reel.shown(placed, now => game.frames[now][garden].activity is not :indoors | :floundering)
}

// Head first, with one arm holding what's left of the armful clear of the water.
fn in_pool(game: Match, reel: Film, garden: Int) -> Html {
  pool = game.conditions.gardens[garden].pool
  kicking: Html = """
    <g transform='translate({pool.x} {pool.y})'>{prop("splash")}
    <g transform='translate(-6 -12) scale(1.2 -1.2)'>{legs(game, reel, garden)}</g>
    <path d='M-18 2q0-17 12-17t12 17z' fill='{scenery.colour(garden)}'/>
    <path d='M16 2l8-20' stroke='#f4c7a1' stroke-width='5' stroke-linecap='round'/>
    <g transform='translate(8 0)'>{laundry.in_arms(game, reel, garden)}</g></g>
    """

  reel.shown(kicking, now => game.frames[now][garden].activity == :floundering)
}

fn at_window(game: Match, reel: Film, garden: Int) -> Html {
  smug: Html = """
    <g transform='translate({game.conditions.gardens[garden].left + 121} -56)'>
    <path d='M-12 24q0-15 12-15t12 15z' fill='{scenery.colour(garden)}'/>
    {head(game.players[garden].habit)}{prop("mug", Spot { x: 11, y: 11 })}</g>
    """

  reel.shown(smug, now => game.frames[now][garden].activity == :indoors)
}

// A drop is only drawn if it lands on someone who's still making up their mind.
fn falling_drop(game: Match, reel: Film, garden: Int, lands: Int, colour: Str) -> Html {
  player = game.frames[lands - 1][garden]
  if not player.activity.is_watching { return "" }
  falling = reel.placed(:glide, prop("drop", tint: colour), now => Spot {
    x: head_spot(player).x,
    y: head_spot(player).y - 14 - (lands - now).clamp(0, 5) * 66,
  })

  reel.shown(falling, now => lands - 5 <= now <= lands)
}

fn pigeon(game: Match, reel: Film, garden: Int) -> Html {
  lands = game.conditions.storm.exposures[garden].pigeon else return ""
  target = head_spot(game.frames[lands - 1][garden])
  bird = reel.placed(:glide, prop("pigeon"), now => Spot {
    x: target.x + (now - lands + 5) * 30,
    y: target.y - 350,
  })

  "{bird}{falling_drop(game, reel, garden, lands, "#fff")}"
}

// They stand on their star, and it goes up over their window once they're indoors.
pub fn star(game: Match, reel: Film, garden: Int) -> Html {
  underfoot: Html = "<g transform='translate(0 3) scale(2.6 1.8)'>{prop("star")}</g>"
  outdoors = reel.placed(:glide, underfoot, now => game.frames[now][garden].spot)
  indoors: Html = """
    <g transform='translate({game.conditions.gardens[garden].left + 123} -104) scale(1.6)'>{prop("star")}</g>
    """

  Html.join([
    reel.shown(outdoors, now => game.frames[now][garden].activity != :indoors),
    reel.shown(indoors, now => game.frames[now][garden].activity == :indoors),
  ])
}

pub fn owner(game: Match, reel: Film, garden: Int) -> Html {
  drops = game.conditions.storm.exposures[garden].drops
  Html.join([
    at_window(game, reel, garden),
    in_pool(game, reel, garden),
    prop("deckchair", game.conditions.gardens[garden].deckchair, scenery.colour(garden)),
    on_foot(game, reel, garden),
    Html.join(drops.map(lands => falling_drop(game, reel, garden, lands, "#2ea8ff"))),
    pigeon(game, reel, garden),
  ])
}
