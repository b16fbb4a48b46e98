// The results, as the command prints them.
import unicode
import ./season { Report, Season, Standing }
import ./washing { Item }

pub const league_headings: List<Text> = [
  "Points", "Played", "Won", "Soaked", "Splashes", "Stampedes",
]

pub fn league_counts(row: Standing) -> List<Text> {
  counts = [row.points, row.played, row.won, row.soaked, row.splashes, row.stampedes]
  counts.map(count => count.with_commas())
}

fn league_rows(played: Season) -> List<List<Text>> {
  var rows: List<List<Text>> = [["#", "Neighbour"] + league_headings + ["Habit"]]
  for row in played.league {
    who: List<Text> = ["{played.position(row)}", row.entrant.name]
    rows.push(who + league_counts(row) + [row.entrant.habit.text()])
  }

  rows
}

fn item_text(item: Item) -> Text {
  fate = if item.place == :pool { "pool" } else if item.is_wet { "rain" } else { "{item.points}" }
  "{item.kind.name} {fate}"
}

fn match_table(report: Report) -> Text {
  game = report.game
  var rows: List<List<Text>> = [["Garden", "Neighbour", "Points", "Washing"]]
  for garden, player in game.frames[game.whistle()] {
    rows.push([
      "{garden + 1}",
      game.players[garden].name,
      "{washing.score(player.items)}",
      player.items.map(item => item_text(item)).join(", "),
    ])
  }

  unicode.format_table(rows, [:right, :left, :right])
}

pub fn verdict(report: Report) -> Text {
  stampede = report.stampede else return "Nobody left their deckchair, so there's nobody to blame."
  culprit = report.game.players[stampede.start.garden].name
  if stampede.followers.is_empty() { return "{culprit} went first, but nobody followed." }
  how = if stampede.start.decision.is_bluff { " with an empty basket" } else { "" }
  followers = stampede.followers.size.with_noun("neighbour", "neighbours")
  "{culprit} started it{how}, and {followers} followed."
}

pub fn headline(played: Season) -> Text {
  changes = played.highlight.lead_changes.size.with_noun("lead change", "lead changes")
  "Match {played.highlight.number} of {played.matches}, with {changes}"
}

pub fn text(played: Season) -> Text {
  league = unicode.format_table(league_rows(played), [
    :right,
    :left,
    :right,
    :right,
    :right,
    :right,
    :right,
    :right,
  ])

  """
    THE BACK GARDEN LAUNDRY CUP, after {played.storms.with_noun("storm", "storms")}

    {league}
    HIGHLIGHT: {headline(played)}

    {match_table(played.highlight)}
    INQUIRY: {verdict(played.highlight)}

    """
}
