// What the pundits draw on the picture during the inquiry.
import markup
import ./film { Film }
import ./ground { Spot }
import ./play { Match }

const scribble: Html = """
  <g fill='none' stroke-linecap='round'>
  <use href='#ring' stroke='#fff' stroke-width='8'/><use href='#ring' stroke='#f01f1f' stroke-width='4.5'/></g>
  """

// A hand-drawn ring that stays on one neighbour.
pub fn ring(game: Match, reel: Film, garden: Int) -> Html {
  marked: Html = "<g class='g{garden}-ring'>{scribble}</g>"
  reel.placed(:glide, marked, now => game.frames[now][garden].spot)
}

// The same ring, round a head at 0 0.
pub fn small_ring() -> Html { "<g transform='scale(.45) translate(0 35)'>{scribble}</g>" }

// A dashed line from a witness to each runner whom they saw.
pub fn sight_lines(eye: Spot, runners: [Spot]) -> Html {
  var parts = List<Html>()
  for seen in runners {
    path = "M{eye.x} {eye.y}L{seen.x} {seen.y}"
    parts.push("""
      <path d='{path}' stroke='#101728' stroke-width='2.6'/>
      <path d='{path}' stroke='#ffe600' stroke-width='1.6' stroke-dasharray='7 3'/>
      <circle cx='{seen.x}' cy='{seen.y}' r='3.5' fill='#ffe600' stroke='#101728'/>
      """)
  }

  """
    {parts}
    <circle cx='{eye.x}' cy='{eye.y}' r='16' fill='none' stroke='#ffe600' stroke-width='3'/>
    """
}

// A rubber stamp, with its middle at 0 0.
pub fn stamp(words: Str) -> Html {
  width = words.size * 38 + 50
  """
    <g transform='rotate(-7)'>
    <rect x='{-width / 2}' y='-44' width='{width}' height='88' rx='10' fill='#fff' fill-opacity='.92'
      stroke='#f01f1f' stroke-width='7'/>
    <text y='19' font-size='52' font-weight='bold' text-anchor='middle' fill='#f01f1f'>{words}</text></g>
    """
}
