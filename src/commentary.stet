// What the pundits say. Peg calls the action, and Les has opinions.
import ./film { Film, Span }
import ./habits
import ./ledger
import ./play { Match, Outing }
import ./report { Report }
import ./results
import ./season { Season }
import ./washing

// These are in milliseconds of film.
const reading_time = 2300
const longest_showing = 4500
const tolerable_delays = [0, 500, 1000]

pub type Pundit = peg | les
pub data Caption { span: Span, pundit: Pundit, words: Text }

// When remarks clash, the lower rank wins, and then the earlier moment.
table News   | rank: Int {
  start      | 1  // of the stampede
  decider    | 2  // the last lead change
  splash     | 3
  lead       | 4
  follower   | 5
  downpour   | 5
  lost_wash  | 5
  unprompted | 6  // any other outing
  colour     | 7
}

data Remark {
  moment: Int,
  news: News,
  pundit: Pundit,
  words: Text,
  leader: Int? = none,  // the garden that it puts in front
}

// Says what the runners whom someone followed were doing when they were seen.
fn runners_deed(game: Match, outing: Outing) -> Str {
  frame = game.frames[outing.moment - 1]
  runners = outing.decision.followed
  laden = runners.count(garden => frame[garden].items.any(item => item.place == :arms))
  if laden == 0 { return "heading for the washing" }
  if laden == runners.size { "taking the washing in" } else { "on the move" }
}

// Three or more are just counted, apart from any who were being copied by name.
fn runners_names(game: Match, outing: Outing) -> Text {
  seen = outing.decision.followed.map(garden => game.players[garden].name)
  if seen.size < 3 { return seen.join(" and ") }
  var listed = seen.filter(name => outing.decision.part.has(:runs(name)))
  if listed.is_empty() { return "{seen.size} neighbours" }
  others = seen.size - listed.size
  if others > 0 { listed.push(others.with_noun("other", "others")) }
  "{listed[..listed.size - 1].join(", ")} and {listed[listed.size - 1]}"
}

fn sighting(game: Match, outing: Outing) -> Text {
  "saw {runners_names(game, outing)} {runners_deed(game, outing)}"
}

// The one reason that the pundits give for an outing.
pub table Motive | is_overhead: Bool {
  copied_bluff   | false  // on seeing a neighbour whom they name
  bluff          | false
  runners        | false
  pigeon         | true
  drop           | false
  cloud          | true
  clock          | false
}

// Several triggers may have sent them, so the motives are tried from the most newsworthy down.
pub fn motive(game: Match, outing: Outing) -> Motive {
  decision = outing.decision
  if decision.is_bluff {
    return if decision.part.any(trigger => trigger is :runs(_)) { :copied_bluff } else { :bluff }
  }

  if not decision.followed.is_empty() { return :runners }
  if decision.part.any(trigger => trigger is :at_least(:drops, _)) {
    pigeon = game.conditions.storm.exposures[outing.garden].pigeon
    return if pigeon == outing.moment { :pigeon } else { :drop }
  }

  if decision.part.any(trigger => trigger is :at_least(:clouds, _)) { :cloud } else { :clock }
}

// Says why someone set off, as in "felt a drop".
pub fn motive_text(game: Match, outing: Outing) -> Text {
  match motive(game, outing) {
    :copied_bluff => "{sighting(game, outing)}, and strolled out with an empty basket"
    :bluff => "strolled out with an empty basket"
    :runners => sighting(game, outing)
    :pigeon => "mistook a pigeon's offering for rain"
    :drop => "felt a drop"
    :cloud => "didn't like the look of that cloud"
    :clock => "went by the clock"
  }
}

// The wordings take turns, so that a joke isn't told twice running.
fn one_of(turn: Int, wordings: [Text]) -> Text { wordings[turn % wordings.size] }

fn outing_news(report: Report, outing: Outing) -> News {
  if report.stampede?.start == outing { return :start }
  if outing.decision.followed.is_empty() { :unprompted } else { :follower }
}

fn outing_remark(report: Report, outing: Outing) -> Remark {
  name = report.game.players[outing.garden].name
  why = motive_text(report.game, outing)
  turn = report.game.outings.count(other => other.moment < outing.moment)
  words = match motive(report.game, outing) {
    :copied_bluff => "{name} {why}! Oh, that's cynical."
    :bluff => "{name} is off to the line... with an empty basket! Oh, that's cynical."
    :runners => one_of(turn, [
      "{name} {why}, and isn't stopping to ask why!",
      "{name} {why}. It's spreading, Les!",
      "Panic! {name} {why}.",
    ])
    :pigeon | :drop | :cloud | :clock =>
      one_of(turn, ["{name} {why}, and is away!", "There goes {name}, who {why}!"])
  }

  Remark { moment: outing.moment, news: outing_news(report, outing), pundit: :peg, words }
}

// Returns what's worth saying about one garden at one moment, apart from its outings.
fn incident(game: Match, garden: Int, now: Int) -> (News, Text)? {
  name = game.players[garden].name
  (before, after) = (game.frames[now - 1][garden], game.frames[now][garden])
  if game.is_splash(garden, now) {
    in_pools = game.frames[now].count(player => player.items.any(item => item.place == :pool))
    return (
      :splash,
      one_of(in_pools, [
        "{name} has found the paddling pool. Lovely entry, hardly a ripple.",
        "Into the pool goes {name}! At this level you have to know where your duck is.",
        "You can't coach that. {name}, full tilt, straight into the shallow end.",
        "{name} is in the pool, and that's a second rinse nobody asked for.",
      ]),
    )
  }

  if after.is_blind() and not before.is_blind() {
    return (:colour, "That's a tall armful. {name} is navigating from memory now.")
  }

  if washing.score(before.items) > 0 and after.items.all(item => item.is_wet) {
    excuse = if after.activity == :sitting {
      "Still in the deckchair, too."
    } else {
      "Heartbreaking."
    }

    return (:lost_wash, "{name} has lost the lot, down to the last sock. {excuse}")
  }

  if after.activity == :indoors and before.activity != :indoors {
    at_home = game.frames[now].count(player => player.activity == :indoors)
    dry = after.items.count(item => not item.is_wet)
    return (
      :colour,
      one_of(at_home, [
        "{name} is home with {dry} of {after.items.size} dry, and the kettle's on.",
        "{dry} of {after.items.size} dry for {name}. It's a game of two sheets, Peg.",
        "{name} shuts the door on {dry} dry. Nothing to do now but twitch the curtains.",
      ]),
    )
  }

  none
}

fn remarks(report: Report) -> List<Remark> {
  game = report.game
  var all = game.outings.map(outing => outing_remark(report, outing))
  for index, change in report.lead_changes {
    (from, to) = (game.players[change.from].name, game.players[change.to].name)
    words = one_of(index, [
      "{to} takes the lead from {from}!",
      "And now {to} is in front! {from} has been hung out to dry.",
      "The lead changes hands! {to} goes past {from}.",
    ])

    news: News = if index == report.lead_changes.size - 1 { :decider } else { :lead }
    all.push(Remark { moment: change.moment, news, pundit: :peg, words, leader: change.to })
  }

  for now in 1..=game.whistle() {
    for garden in 0..game.players.size {
      (news, words) = incident(game, garden, now) else continue
      all.push(Remark { moment: now, news, pundit: :les, words })
    }
  }

  rain = "Here comes the rain! {game.players[0].name}'s end gets it first."
  all.push(Remark {
    moment: game.conditions.storm.downpour,
    news: :downpour,
    pundit: :peg,
    words: rain,
  })

  all
}

// Fits as many remarks into the live part of the film as can be read, the biggest news first.
pub fn live(report: Report, reel: Film, play_span: Span) -> List<Caption> {
  var captions = List<Caption>()
  for remark in remarks(report).sorted_by(remark => (remark.news.rank, remark.moment)) {
    for delay in tolerable_delays {
      start = reel.time_of(remark.moment) + delay
      is_clear = captions.all(other => (other.span.start - start).abs() >= reading_time)
      if not is_clear or start + reading_time > play_span.end { continue }

      // A lead may be gone by the time that there's room to mention it.
      if remark.leader is some(garden) and report.game.leader(reel.moment_at(start)) != garden {
        continue
      }

      span = Span { start, end: min(start + longest_showing, play_span.end) }
      captions.push(Caption { span, pundit: remark.pundit, words: remark.words })
      break
    }
  }

  captions.sort_by(caption => caption.span.start)
  for at in 1..captions.size {
    captions[at - 1].span.end = min(captions[at - 1].span.end, captions[at].span.start)
  }

  captions
}

pub fn full_time(game: Match) -> Text {
  scores = game.scores(game.whistle())
  if game.leader(game.whistle()) is some(winner) {
    return "Full time! {game.players[winner].name} wins it with {scores[winner]} points."
  }

  if scores.all(score => score == 0) {
    "Full time, and it's a washout!"
  } else {
    "Full time, and it's a dead heat!"
  }
}

pub fn kept_and_lost(game: Match, garden: Int) -> Text {
  points = ledger.of_garden(game, garden)
  "{game.players[garden].name} kept {points.kept.with_commas()} points, and lost "
    + "{points.rain.with_commas()} to the rain and {points.pool.with_commas()} to the pool."
}

pub fn why_they_ran(game: Match, garden: Int) -> Text {
  player = game.players[garden]
  run = game.real_run(garden)
    else return "{player.name} never ran, Peg. Still waiting for '{player.habit.run.text()}'."

  "{player.name} {motive_text(game, run)}, and ran at {results.clock_text(run.moment)} "
    + "on '{habits.part_text(run.decision.part)}'."
}

pub fn sign_off(played: Season) -> Text {
  champions =
    played.league.filter(row => row.position_in(played.league) == 1).map(row => row.entrant.name)
  if champions.size > 1 {
    return "The Cup is shared by {champions.join(" and ")}. Goodnight!"
  }

  "So {champions[0]} lifts the Cup. It all comes out in the wash, Peg. Goodnight!"
}
