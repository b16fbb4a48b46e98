// The highlight, as one SVG file that plays by itself and needs no script.
import markup
import ./commentary { Caption }
import ./director
import ./figures
import ./ground
import ./laundry
import ./lettering
import ./results
import ./scenery
import ./scoreboard
import ./season { Season }

const props: Html = embed "props.svg"

const stage_height = scenery.sky_height + ground.garden_depth
const caption_top = stage_height + scoreboard.height
const caption_height = 54

fn caption_strip(caption: Caption, width: Int) -> Html {
  (name, colour) = match caption.pundit {
    :peg => ("PEG", "#ffd43b")
    :les => ("LES", "#8fd6ff")
  }

  """
    <rect x='4' y='7' width='70' height='40' rx='6' fill='{colour}'/>
    <g font-weight='bold' text-anchor='middle'>{lettering.fitted(name, 39, 34, 20, 70)}</g>
    <g class='caption' fill='#fff'>{lettering.fitted(caption.words, 90, 35, 24, width - 100)}</g>
    """
}

pub fn svg(played: Season) -> Text {
  game = played.highlight.game
  programme = director.direct(played.highlight)
  reel = programme.reel
  (width, height) = (scenery.width(game), caption_top + caption_height)
  var gardens = List<Html>()
  for garden in 0..game.players.size {
    gardens.push(laundry.on_line(game, reel, garden))
    gardens.push(laundry.in_pool(game, reel, garden))
    gardens.push(figures.owner(game, reel, garden))
  }

  stage: Html = """
    <g transform='translate(0 {scenery.sky_height})'>
    {scenery.backdrop(game)}
    {gardens}
    {scenery.weather_over(game, reel)}
    </g>
    """

  captions = programme.captions.map(each => reel.during(each.span, caption_strip(each, width)))
  picture: Html = """
    <svg xmlns='http://www.w3.org/2000/svg' viewBox='0 0 {width} {height}'
      font-family='Helvetica, Arial, sans-serif' style='background: #101728'>
    <title>The Back Garden Laundry Cup. {results.headline(played)}</title>
    <defs>{props}</defs>
    <clipPath id='stage'><rect width='{width}' height='{stage_height}'/></clipPath>
    <g clip-path='url(#stage)'>{stage}</g>
    <rect y='{stage_height}' width='{width}' height='{height - stage_height}' fill='#101728'/>
    <g transform='translate(0 {stage_height})'>{scoreboard.panels(game, reel)}</g>
    <g transform='translate(0 {caption_top})'>{captions}</g>
    <g transform='translate({width - 12} 12)'>{scoreboard.clock(played.highlight, reel)}</g>
    </svg>

    """

  picture.xml()
}
