// What the pundits draw on the picture during the inquiry.
import markup
import ./figures
import ./film { Film }
import ./play { Match, Outing }

// A hand-drawn ring that stays on one neighbour.
pub fn ring(game: Match, reel: Film, garden: Int) -> Html {
  scribble: Html = """
    <g class='g{garden}-ring' fill='none' stroke-linecap='round'>
    <use href='#ring' stroke='#fff' stroke-width='8'/><use href='#ring' stroke='#f01f1f' stroke-width='4.5'/></g>
    """

  reel.placed(:glide, scribble, now => game.frames[now][garden].spot)
}

// A dashed line from a follower's eyes to each runner, as they stood when the follower looked.
pub fn sight_lines(game: Match, follower: Outing) -> Html {
  frame = game.frames[follower.moment - 1]
  eye = figures.head_spot(frame[follower.garden])
  var parts = List<Html>()
  for garden in follower.decision.followed {
    seen = figures.head_spot(frame[garden])
    path = "M{eye.x} {eye.y}L{seen.x} {seen.y}"
    parts.push("""
      <path d='{path}' stroke='#101728' stroke-width='6' stroke-dasharray='10 7'/>
      <path d='{path}' stroke='#ffe600' stroke-width='3' stroke-dasharray='10 7'/>
      <circle cx='{seen.x}' cy='{seen.y}' r='3.5' fill='#ffe600' stroke='#101728'/>
      """)
  }

  """
    {parts}
    <circle cx='{eye.x}' cy='{eye.y}' r='19' fill='none' stroke='#ffe600' stroke-width='3'/>
    """
}

// A rubber stamp, with its middle at 0 0.
pub fn stamp(words: Str) -> Html {
  width = words.size * 38 + 50
  """
    <g transform='rotate(-7)'>
    <rect x='{-width / 2}' y='-44' width='{width}' height='88' rx='10' fill='#fff' fill-opacity='.92'
      stroke='#f01f1f' stroke-width='7'/>
    <text y='19' font-size='52' font-weight='bold' text-anchor='middle' fill='#f01f1f'>{words}</text></g>
    """
}
