// The film of the featured match, as one SVG file that plays by itself and needs no script.
import markup
import ./camera { stage_height }
import ./cards
import ./commentary { Caption }
import ./director { Programme }
import ./figures
import ./laundry
import ./lettering
import ./overhead
import ./play { Match }
import ./results
import ./scenery
import ./scoreboard
import ./season { Season }
import ./telestrator

const props: Html = embed "props.svg"

const caption_top = stage_height + scoreboard.height
const caption_height = 54

fn caption_strip(caption: Caption, width: Int) -> Html {
  (name, colour) = match caption.pundit {
    :peg => ("PEG", "#ffd43b")
    :les => ("LES", "#8fd6ff")
  }

  """
    <rect x='4' y='7' width='70' height='40' rx='6' fill='{colour}'/>
    <g font-weight='bold' text-anchor='middle'>{lettering.fitted(name, 39, 34, 20, 70)}</g>
    <g class='caption' fill='#fff'>{lettering.fitted(caption.words, 90, 35, 24, width - 100)}</g>
    """
}

fn badge(words: Str) -> Html {
  """
    <rect x='12' y='12' width='{words.size * 12 + 30}' height='34' rx='6' fill='#d81f3d'/>
    <text x='{words.size * 6 + 27}' y='35' font-size='18' font-weight='bold' text-anchor='middle'
      fill='#fff'>{words}</text>
    """
}

// Some graphics are drawn on the ground and move with the camera, and others stay on the screen.
data Overlays { on_ground: List<Html> = [], on_screen: List<Html> = [] }

fn overlays(played: Season, programme: Programme) -> Overlays {
  (game, reel) = (played.featured().game, programme.reel)
  middle = scenery.width(game) / 2
  var all = Overlays {}, plans = List<Html>()
  for cue in programme.cues {
    match cue.graphic {
      :ring(garden) =>
        all.on_ground.push(reel.during(cue.span, telestrator.ring(game, reel, garden)))
      :sight_lines(follower) => {
        culprit = played.featured().stampede.map(stampede => stampede.start.garden)
        plan = overhead.plan(game, follower, culprit, played.starred_garden())
        plans.push(reel.during(cue.span, plan))
        all.on_screen.push(reel.during(cue.span, overhead.key()))
      }
      :title => all.on_screen.push(reel.during(cue.span, cards.title(played)))
      :league_table => all.on_screen.push(reel.during(cue.span, cards.league_table(played)))
      :badge(words) => all.on_screen.push(reel.during(cue.span, badge(words)))
      :stamp(words) => {
        stamp: Html = "<g transform='translate({middle} 130)'>{telestrator.stamp(words)}</g>"
        all.on_screen.push(reel.during(cue.span, stamp))
      }
    }
  }

  // A plan covers the full-sized ring too, which could hide a gap.
  all.on_ground.append(plans)
  all
}

fn stage(game: Match, starred: Int?, programme: Programme, markings: [Html]) -> Html {
  reel = programme.reel
  var gardens = List<Html>()
  for garden in 0..game.players.size {
    gardens.push(laundry.on_line(game, reel, garden))
    gardens.push(laundry.in_pool(game, reel, garden))
    gardens.push(figures.owner(game, reel, garden))
  }

  // The star goes under the gardens, so that it can't hide any washing.
  star: Html = if starred is some(garden) { figures.star(game, reel, garden) } else { "" }
  scene: Html = """
    <g transform='translate(0 {scenery.sky_height})'>
    {scenery.backdrop(game)}
    {star}{gardens}
    {scenery.weather_over(game, reel)}
    {Html.join(markings)}
    </g>
    """

  programme.camera.shoot(reel, scene)
}

pub fn svg(played: Season) -> Text {
  game = played.featured().game
  starred = played.starred_garden()
  programme = director.direct(played)
  reel = programme.reel
  (width, height) = (scenery.width(game), caption_top + caption_height)
  graphics = overlays(played, programme)
  captions = programme.captions.map(each => reel.during(each.span, caption_strip(each, width)))
  picture: Html = """
    <svg xmlns='http://www.w3.org/2000/svg' viewBox='0 0 {width} {height}'
      font-family='Helvetica, Arial, sans-serif' style='background: #101728'>
    <title>The Back Garden Laundry Cup. {results.headline(played)}</title>
    <defs>{props}</defs>
    <clipPath id='stage'><rect width='{width}' height='{stage_height}'/></clipPath>
    <g clip-path='url(#stage)'>{stage(game, starred, programme, graphics.on_ground)}</g>
    <rect y='{stage_height}' width='{width}' height='{height - stage_height}' fill='#101728'/>
    <g transform='translate(0 {stage_height})'>{scoreboard.panels(game, reel, starred)}</g>
    <g transform='translate(0 {caption_top})'>{captions}</g>
    <g transform='translate({width - 12} 12)'>{scoreboard.clock(played.featured(), reel)}</g>
    {graphics.on_screen}
    </svg>

    """

  picture.xml()
}
