// The opening title and the closing league table.
import markup
import ./camera { stage_height }
import ./figures
import ./ground { Spot }
import ./league { Standing }
import ./lettering { fitted, legible }
import ./results
import ./scenery { prop }
import ./season { Season }

// A longer league goes into several blocks, side by side, as the terrace is wider then too.
const rows_in_block = 12
const block_width = 1160

pub fn title(played: Season) -> Html {
  """
    <g transform='translate({scenery.width(played.featured().game) / 2} 0)' text-anchor='middle'
      font-weight='bold'>
    <rect x='-470' y='70' width='940' height='170' rx='16' fill='#101728' fill-opacity='.92'/>
    <g transform='translate(-376 212) scale(1.4)'>{prop("cup")}</g>
    <g fill='#fff'>{fitted("The Back Garden Laundry Cup", 80, 148, 48, 740)}</g>
    <g fill='#ffd43b'>{fitted(results.headline(played), 80, 198, 27, 720)}</g></g>
    """
}

fn cells(texts: [Text], size: Int) -> Html {
  Html.join(List.filled_by(texts.size, at => fitted(texts[at], 700 + at * 88, 7, size, 84)))
}

// Drawn along y = 0.
fn league_row(played: Season, row: Standing, height: Int) -> Html {
  garden = played.featured().game.players.find(row.entrant) else panic("everyone plays every match")
  position = row.position_in(played.league)
  (ink, paper) = if position == 1 { ("#ffd43b", "#4a4020") } else { ("#fff", "#202b47") }
  is_starred = garden == played.starred_garden()
  star: Html = if is_starred { prop("star", Spot { x: 129, y: 1 }) } else { "" }
  indent = if is_starred { 30 } else { 0 }
  most_lines = (height - 8) / lettering.line_spacing
  name = legible(row.entrant.name, 118 + indent, 7, 21, 180 - indent, most_lines)
  """
    <g class='standing' fill='{ink}'>
    <rect x='10' y='{2 - height / 2}' width='{block_width - 10}' height='{height - 4}' rx='6' fill='{paper}'/>
    <circle cx='82' r='{height / 2 - 4}' fill='{scenery.colour(garden)}'/>
    <g transform='translate(82 1) scale({F64(height) / 42.0})'>{figures.head(row.entrant.habit)}</g>
    <g font-weight='bold'>{fitted("{position}", 22, 7, 20, 34)}{star}{name}</g>
    <g fill='#b9c6e4'>{legible(row.entrant.habit.text(), 310, 6, 15, 290, most_lines)}</g>
    <g text-anchor='end'>{cells(results.league_counts(row), 20)}</g></g>
    """
}

pub fn league_table(played: Season) -> Html {
  width = scenery.width(played.featured().game)
  block_count = played.league.size.ceil_div(rows_in_block)
  row_count = played.league.size.ceil_div(block_count)
  height = min(58, 440 / row_count)
  var parts = List<Html>()
  for index, row in played.league {
    x = (width - block_count * block_width) / 2 + index / row_count * block_width - 5
    if index % row_count == 0 {
      parts.push("""
        <g transform='translate({x} 116)' fill='#8fa0c8' text-anchor='end'>
        {cells(results.league_headings, 14)}</g>
        """)
    }

    y = 134 + index % row_count * height + height / 2
    parts.push("<g transform='translate({x} {y})'>{league_row(played, row, height)}</g>")
  }

  heading = "League table after {played.storms.with_noun("storm", "storms")}"
  """
    <rect width='{width}' height='{stage_height}' fill='#101728' fill-opacity='.95'/>
    <g transform='translate({width / 2 - 310} 92) scale(.85)'>{prop("cup")}</g>
    <g fill='#fff' font-weight='bold'>{fitted(heading, width / 2 - 240, 72, 40, 760)}</g>
    {parts}
    """
}
