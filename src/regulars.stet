// The neighbours who always play, and whoever is entered against them.
import unicode
import ./habits { BadEntry, Entrant, Rule }

// They're written just as a user's entries are.
const regulars: List<Text> = [
  "Mrs Nimbus: run carefully when clouds 7",
  "Bald Derek: run when drops 1",
  "Dot: run when runners 2",
  "Sly Sid: bluff when clouds 5, run when drops 2",
  "Nervous Nell: run when runners 1",
  "The Major: run when seconds 15 or runners 3",
  "Auntie Pru: run when clouds 6 and runners 1",
]

fn name_key(name: Str) -> Text { unicode.name_key(habits.as_seen(name)) }

pub fn find(field: [Entrant], name: Str) -> Int? {
  field.find_where(entrant => name_key(entrant.name) == name_key(name))
}

spec fn is_anothers(name: Str, field: [Entrant], copier: Int) -> Bool {
  any at, entrant in field { at != copier and entrant.name == name }
}

spec fn names_only_others(rule: Rule, field: [Entrant], copier: Int) -> Bool {
  every part in rule.parts {
    every trigger in part {
      if trigger is :runs(name) { is_anothers(name, field, copier) }
    }
  }
}

// Returns the league's spelling of a name that was typed in this entrant's habit.
fn copied_name(field: [Entrant], copier: Int, typed: Str) -> Text {
  claim if succeeds {
    is_anothers(result, field, copier) and name_key(result) == name_key(typed)
  }

  refusal = "{field[copier].name} can't copy '{typed}'"
  copied = find(field, typed)
    else fail BadEntry { problem: "{refusal}: nobody of that name lives on the terrace" }

  if copied == copier {
    fail BadEntry { problem: "{refusal}: nobody can copy themselves" }
  }

  field[copied].name
}

fn with_league_names(rule: Rule, field: [Entrant], copier: Int) -> Rule {
  claim if succeeds { names_only_others(result, field, copier) }

  Rule {
    parts: rule.parts.map(part => part.map(trigger => {
      if trigger is :runs(typed) { :runs(copied_name(field, copier, typed)) } else { trigger }
    })),
  }
}

pub fn field_with(entries: [Text]) -> List<Entrant> {
  // A name in a habit belongs to exactly one neighbour, and never to the habit's owner.
  claim if succeeds {
    every at, entrant in result {
      names_only_others(entrant.habit.run, result, at)
        and names_only_others(entrant.habit.bluff, result, at)
    }
  }

  claim if succeeds {
    every at in 0..result.size {
      every other in 0..at { result[other].name != result[at].name }
    }
  }

  var field = List<Entrant>(), names = Set<Text>()
  for entry in regulars + entries {
    entrant = habits.parse_entrant(entry) catch bad {
      fail BadEntry { problem: "can't enter '{entry}': {bad.problem}" }
    }

    if not names.add(name_key(entrant.name)) {
      fail BadEntry { problem: "{entrant.name} already lives on the terrace" }
    }

    field.push(entrant)
  }

  // A habit can name someone who's entered later, so this waits until everyone is in.
  for at in 0..field.size {
    field[at].habit.bluff = with_league_names(field[at].habit.bluff, field, at)
    field[at].habit.run = with_league_names(field[at].habit.run, field, at)
  }

  field
}
