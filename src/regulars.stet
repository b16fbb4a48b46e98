// The neighbours who always play, and whoever is entered against them.
import unicode
import ./habits { BadEntry, Entrant }

// They're written just as a user's entries are.
const regulars: List<Text> = [
  "Mrs Nimbus: run carefully when clouds 7",
  "Bald Derek: run when drops 1",
  "Dot: run when runners 2",
  "Sly Sid: bluff when clouds 5, run when drops 2",
  "Nervous Nell: run when runners 1",
  "The Major: run when seconds 15 or runners 3",
  "Auntie Pru: run when clouds 6 and runners 1",
]

fn name_key(name: Str) -> Text { unicode.name_key(habits.as_seen(name)) }

pub fn find(field: [Entrant], name: Str) -> Int? {
  field.find_where(entrant => name_key(entrant.name) == name_key(name))
}

pub fn field_with(entries: [Text]) -> List<Entrant> {
  var field = List<Entrant>(), names = Set<Text>()
  for entry in regulars + entries {
    entrant = habits.parse_entrant(entry) catch bad {
      fail BadEntry { problem: "can't enter '{entry}': {bad.problem}" }
    }

    if not names.add(name_key(entrant.name)) {
      fail BadEntry { problem: "{entrant.name} already lives on the terrace" }
    }

    field.push(entrant)
  }

  field
}
