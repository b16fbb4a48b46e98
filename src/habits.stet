// A neighbour's habit: the triggers that send them out to the line, and how one is written down.
import unicode

pub const darkest_cloud = 9

// All that a habit has to go on.
pub data Senses {
  clouds: Int = 0,      // how dark it is overhead
  drops: Int = 0,       // how many have landed on their head so far
  runners: [Str] = [],  // whom they can see going for their washing right now
  seconds: Int = 0,     // since the match began
}

pub type Sense = clouds | drops | runners | seconds

pub type Trigger =
  | at_least(Sense, Int)
  | runs(Text)  // the neighbour of this name

pub fn Trigger.fires(self, senses: Senses) -> Bool {
  claim if self is :at_least(:clouds, level) { result == (senses.clouds >= level) }
  claim if self is :at_least(:drops, level) { result == (senses.drops >= level) }
  claim if self is :at_least(:runners, level) { result == (senses.runners.size >= level) }
  claim if self is :at_least(:seconds, level) { result == (senses.seconds >= level) }
  claim if self is :runs(name) {
    result == any runner in senses.runners { runner == name }
  }

  match self {
    :at_least(:clouds, level) => senses.clouds >= level
    :at_least(:drops, level) => senses.drops >= level
    :at_least(:runners, level) => senses.runners.size >= level
    :at_least(:seconds, level) => senses.seconds >= level
    :runs(name) => senses.runners.has(name)
  }
}

fn Trigger.text(self) -> Text {
  match self {
    :at_least(sense, level) => "{sense.name} {level}"
    :runs(name) => "{name} runs"
  }
}

// The triggers in a part are joined by "and", and the parts by "or". With none, it never fires.
pub data Rule { parts: List<List<Trigger>> = [] }

// Returns the first part whose triggers all fire.
pub fn Rule.first_firing_part(self, senses: Senses) -> List<Trigger>? {
  claim (result is not none) == any part in @parts {
    every trigger in part { trigger.fires(senses) }
  }

  claim if result is some(part) { @parts.has(part) and part.all(each => each.fires(senses)) }

  @parts.first_where(part => part.all(trigger => trigger.fires(senses)))
}

pub fn part_text(part: [Trigger]) -> Text { part.map(each => each.text()).join(" and ") }

pub fn Rule.text(self) -> Text { @parts.map(part => part_text(part)).join(" or ") }

pub data Habit {
  run: Rule,
  bluff: Rule = Rule {},
  is_careful: Bool = false,  // makes a second trip, sooner than pile washing over their eyes
}

pub fn Habit.text(self) -> Text {
  bluff = if @bluff.parts.is_empty() { "" } else { "bluff when {@bluff.text()}, " }
  manner = if @is_careful { " carefully" } else { "" }
  "{bluff}run{manner} when {@run.text()}"
}

pub data Entrant { name: Text, habit: Habit }

// The Hangul fillers and the empty Braille cell aren't spaces to Unicode, but are drawn as one.
const fillers = ['\u{115f}', '\u{2800}', '\u{3164}', '\u{ffa0}']

// What a viewer sees of a name: its words, one space apart, without any invisible characters.
pub fn as_seen(name: Str) -> Text {
  var seen = ""
  for letter in name.chars {
    if fillers.has(letter) {
      seen.push(' ')
    } else if not unicode.is_default_ignorable(letter) {
      seen.push_char(letter)
    }
  }

  unicode.words(seen).join(" ")
}

// What's wrong with an entry, in words for whoever typed it.
pub data BadEntry { problem: Text }

// Reads an entry such as "Gran: bluff when seconds 5, run when clouds 7 and runners 1 or drops 2".
// The names in its triggers are left as they were typed, since it doesn't know who else is playing.
pub fn parse_entrant(entry: Str) -> Entrant {
  (typed_name, some(habit)) = entry.cut(':') else fail BadEntry {
    problem: "write a name, a colon and a habit, as in 'Gran: run when drops 2'",
  }

  name = unicode.trim(typed_name)
  if unicode.display_width(as_seen(name)) == 0 { fail BadEntry { problem: "the name is blank" } }
  if name.chars.any(letter => letter.is_unsafe_to_print() or letter is '\n' | '\t') {
    fail BadEntry { problem: "the name has a control character in it" }
  }

  parsed = parse_habit(habit) catch BadTrigger(bad) {
    fail BadEntry { problem: bad.problem + advice_on_names(habit) }
  }

  Entrant { name, habit: parsed }
}

const between_words = ascii_set_where(byte => not byte.is_letter() and not byte.is_digit())

// What looks like a mistyped trigger may be a piece of a name.
fn advice_on_names(habit: Str) -> Str {
  if not habit.lower_ascii().split_in(between_words).has("runs") { return "" }
  ". A name with 'and', 'or' or a comma in it can't be used in a trigger"
}

fn parse_habit(text: Str) -> Habit {
  var run: Rule? = none, bluff: Rule? = none, is_careful = false
  for clause in text.split(',') {
    words = clause.words().list()
    match words.map(word => word.lower_ascii()) {
      ["run", "when", ..] if run is none => run = parse_rule(words[2..])
      ["run", "carefully", "when", ..] if run is none => {
        run = parse_rule(words[3..])
        is_careful = true
      }
      ["bluff", "when", ..] if bluff is none => bluff = parse_rule(words[2..])
      else => fail BadEntry {
        problem: "a habit is one 'run when ...' or 'run carefully when ...', with at most one "
          + "'bluff when ...' and a comma between them",
      }
    }
  }

  Habit {
    run: run else fail BadEntry { problem: "even a bluffer needs a 'run when ...'" },
    bluff: bluff else Rule {},
    is_careful,
  }
}

fn parse_rule(words: [Str]) -> Rule {
  var parts = List<List<Trigger>>()
  for part in words.split_where(word => word.equals_no_case_ascii("or")) {
    triggers = part.split_where(word => word.equals_no_case_ascii("and"))
    parts.push(triggers.map(each => parse_trigger(each)))
  }

  Rule { parts }
}

// Why some of a habit's words aren't a trigger.
data BadTrigger { problem: Text }

fn parse_trigger(typed: [Str]) -> Trigger {
  words = typed.map(word => word.lower_ascii())
  if words.size > 1 and words.last() == "runs" { return :runs(typed[..typed.size - 1].join(" ")) }
  [word, number] = words else fail BadTrigger {
    problem: "expected a trigger such as 'drops 2', but found '{words.join(" ")}'",
  }

  sense = Sense.from_name(word)
    else fail BadTrigger { problem: "'{word}' isn't one of clouds, drops, runners and seconds" }

  at_least = number.to_int() else fail BadTrigger { problem: "'{number}' isn't a count of {word}" }
  if at_least < 1 { fail BadTrigger { problem: "{word} has to be 1 or more" } }
  if sense == :clouds and at_least > darkest_cloud {
    fail BadTrigger { problem: "clouds get no darker than {darkest_cloud}" }
  }

  :at_least(sense, at_least)
}
