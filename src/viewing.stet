// Which match the user watches, and their favourite, who's the neighbour that --follow names.
import ./form { Performance }
import ./habits { Entrant }
import ./regulars

pub type Choice = number(Int) | best | worst

pub data Viewing {
  favourite: Int? = none,  // a position in the field
  choice: Choice? = none,  // of a match to watch in place of the highlight
}

// What's wrong with the options, in words for whoever typed them.
pub data BadViewing { problem: Text }

pub fn parse(follow: Str?, watch: Str?, field: [Entrant], storms: Int) -> Viewing {
  var viewing = Viewing {}
  if follow is some(name) {
    viewing.favourite = regulars.find(field, name) else fail BadViewing {
      problem: "can't follow '{name}': nobody of that name lives on the terrace",
    }
  }

  which = watch else return viewing
  viewing.choice = parse_choice(which, i128(storms) * field.size)
  if viewing.choice is some(:best | :worst) and viewing.favourite is none {
    fail BadViewing { problem: "--watch {which} needs --follow, to say whose {which} match" }
  }

  viewing
}

fn parse_choice(which: Str, match_count: i128) -> Choice {
  if which == "best" { return :best }
  if which == "worst" { return :worst }
  if which.to_int() is some(number) and 1 <= number <= match_count { return :number(number) }
  fail BadViewing {
    problem: "can't watch '{which}': there are {match_count} matches, so choose a number from 1 to "
      + "{match_count}, best or worst",
  }
}

fn is_better(one: Performance, other: Performance) -> Bool {
  (one.place, one.is_shared, -one.points.kept) < (other.place, other.is_shared, -other.points.kept)
}

fn is_worse(one: Performance, other: Performance) -> Bool {
  (-one.points.lost(), one.points.kept) < (-other.points.lost(), other.points.kept)
}

spec fn beats(one: Performance, other: Performance) -> Bool {
  if one.place != other.place { return one.place < other.place }
  if one.is_shared != other.is_shared { return other.is_shared }
  one.points.kept > other.points.kept
}

spec fn costs_more(one: Performance, other: Performance) -> Bool {
  extra = one.points.rain + one.points.pool - other.points.rain - other.points.pool
  extra > 0 or (extra == 0 and one.points.kept < other.points.kept)
}

// Whether the match numbered `latest` displaces the one that's been chosen so far. `form` has the
// favourite's matches up to that one.
pub fn Choice.prefers(self, latest: Int, chosen: Int?, form: [Performance]) -> Bool {
  // A tie leaves the earlier match in place.
  claim if chosen is some(held) {
    match self {
      :number(wanted) => result == (latest == wanted)
      :best => result == beats(form[latest - 1], form[held - 1])
      :worst => result == costs_more(form[latest - 1], form[held - 1])
    }
  }

  match self {
    :number(wanted) => latest == wanted
    :best => chosen is not some(held) or is_better(form[latest - 1], form[held - 1])
    :worst => chosen is not some(held) or is_worse(form[latest - 1], form[held - 1])
  }
}
