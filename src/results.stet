// The results, as the command prints them.
import unicode
import ./form { Form, Performance }
import ./habits
import ./league { Standing }
import ./ledger { Ledger }
import ./report { Report }
import ./season { Season }
import ./washing { Item }
import ./weather

pub const league_headings: List<Text> = [
  "Points", "Played", "Won", "Soaked", "Splashes", "Stampedes",
]

pub fn league_counts(row: Standing) -> List<Text> {
  counts = [row.points, row.played, row.won, row.soaked, row.splashes, row.stampedes]
  counts.map(count => count.with_commas())
}

fn league_rows(played: Season) -> List<List<Text>> {
  var rows: List<List<Text>> = [["#", "Neighbour"] + league_headings + ["Habit"]]
  for row in played.league {
    who: List<Text> = ["{row.position_in(played.league)}", row.entrant.name]
    rows.push(who + league_counts(row) + [row.entrant.habit.text()])
  }

  rows
}

fn item_text(item: Item) -> Text {
  fate = if item.place == :pool { "pool" } else if item.is_wet { "rain" } else { "{item.points}" }
  "{item.kind.name} {fate}"
}

fn match_table(report: Report) -> Text {
  game = report.game
  var rows: List<List<Text>> = [["Garden", "Neighbour", "Points", "Washing"]]
  for garden, player in game.frames[game.whistle()] {
    rows.push([
      "{garden + 1}",
      game.players[garden].name,
      "{washing.score(player.items)}",
      player.items.map(item => item_text(item)).join(", "),
    ])
  }

  unicode.format_table(rows, [:right, :left, :right])
}

pub fn verdict(report: Report) -> Text {
  stampede = report.stampede else return "Nobody left their deckchair, so there's nobody to blame."
  culprit = report.game.players[stampede.start.garden].name
  if stampede.followers.is_empty() { return "{culprit} went first, but nobody followed." }
  how = if stampede.start.decision.is_bluff { " with an empty basket" } else { "" }
  followers = stampede.followers.size.with_noun("neighbour", "neighbours")
  "{culprit} started it{how}, and {followers} followed."
}

pub fn headline(played: Season) -> Text {
  changes = played.featured().lead_changes.size.with_noun("lead change", "lead changes")
  "Match {played.featured().number} of {played.matches}, with {changes}"
}

// The match clock, in seconds and tenths.
pub fn clock_text(moment: Int) -> Text {
  "{moment / weather.moments_per_second}.{moment % weather.moments_per_second}"
}

fn ledger_cells(points: Ledger) -> List<Text> {
  [points.kept, points.rain, points.pool].map(count => count.with_commas())
}

fn run_cells(row: Performance) -> List<Text> {
  run = row.run else return ["-", "never", "-"]
  saw = if run.saw.is_empty() { "-" } else { run.saw.join(", ") }
  [clock_text(run.moment), habits.part_text(run.part), saw]
}

fn form_table(theirs: Form) -> Text {
  var rows: List<List<Text>> = [
    ["Match", "Garden", "Place", "Points", "Rain", "Pool", "Ran", "Because", "Saw"],
  ]

  for at, row in theirs.matches {
    sharing = if row.is_shared { "=" } else { "" }
    finish: List<Text> = ["{at + 1}", "{row.garden + 1}", "{sharing}{row.place}"]
    rows.push(finish + ledger_cells(row.points) + run_cells(row))
  }

  unicode.format_table(rows, [:right; 7])
}

fn total_row(label: Str, matches: [Performance]) -> List<Text> {
  points = ledger.total(matches.map(row => row.points))
  won = matches.count(row => row.is_win())
  average = if matches.is_empty() { "-" } else { (points.kept / matches.size).with_commas() }
  counts: List<Text> = [label, matches.size.with_commas(), won.with_commas()]
  counts + ledger_cells(points) + [average]
}

fn totals_table(theirs: Form) -> Text {
  var rows: List<List<Text>> = [["Because", "Matches", "Won", "Points", "Rain", "Pool", "Average"]]
  for at, part in theirs.entrant.habit.run.parts {
    rows.push(total_row(habits.part_text(part), theirs.sent_by(at)))
  }

  rows.append([total_row("never", theirs.sat_out()), total_row("all", theirs.matches)])
  unicode.format_table(rows, [:left, :right, :right, :right, :right, :right, :right])
}

fn form_text(played: Season) -> Text {
  theirs = played.form else return ""
  "\nFORM: {theirs.entrant.name}\n\n{form_table(theirs)}\n{totals_table(theirs)}"
}

pub fn text(played: Season) -> Text {
  league = unicode.format_table(league_rows(played), [
    :right,
    :left,
    :right,
    :right,
    :right,
    :right,
    :right,
    :right,
  ])

  """
    THE BACK GARDEN LAUNDRY CUP, after {played.storms.with_noun("storm", "storms")}

    {league}
    {if played.watched is none { "HIGHLIGHT" } else { "REPLAY" }}: {headline(played)}

    {match_table(played.featured())}
    INQUIRY: {verdict(played.featured())}
    {form_text(played)}
    """
}
