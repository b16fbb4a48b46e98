import unicode

test "the terrace has the four neighbours that the spec describes" {
  field = field_with([]).map(entrant => entrant.habit)
  rules = field.map(habit => habit.run.text())
  expect rules.has("clouds 7") and rules.has("drops 1") and rules.has("runners 2")
  expect field.count(habit => not habit.bluff.parts.is_empty()) == 1
}

test "entrants join the seven regulars, and can't share a name with each other" {
  field = field_with(["Zoë: run when drops 3", "Al: run when clouds 2"])
  expect field[..7] == field_with([])
  expect field[7..].map(entrant => "{entrant.name}: {entrant.habit.text()}")
    == ["Zoë: run when drops 3", "Al: run when clouds 2"]
  expect field_with(["Zoë: run when drops 3", "ZOË: run when clouds 2"]) fails BadEntry {
    problem: "ZOË already lives on the terrace",
  }
}

test "an extra space or an invisible character doesn't make a new name" {
  name = each("Bald  Derek", "Dot\u{200b}")
  expect field_with(["{name}: run when drops 3"]) fails BadEntry {
    problem: "{name} already lives on the terrace",
  }
}

fn is_refused(name: Str) -> Bool {
  _ = field_with(["{name}: run when drops 3"]) catch _ { return true }
  false
}

test "no character that leaves no mark makes a name, or a new name" {
  // Besides the spaces, these are drawn as a gap. The rest take up no room.
  gaps = ['\u{115f}', '\u{2800}', '\u{3164}', '\u{ffa0}']
  for code in 0..=0x10_ffff {
    letter = Char.of(u32(code)) else continue
    is_gap = letter.is_space() or gaps.has(letter)
    if not is_gap and not unicode.is_default_ignorable(letter) { continue }
    inside = if is_gap { "Bald{letter}Derek" } else { "D{letter}ot" }
    names = ["{letter}", "{letter} {letter}", "{letter} Dot{letter}", "Sly {letter} Sid", inside]
    expect names.filter(name => not is_refused(name)) == []
  }
}

test "a name that looks different is let in, just as it was typed" {
  name = each(
    "Do t",
    "Dót",
    "Dot.",
    "BaldDerek",
    "Mary  Jane",
    "\u{2801}",
    "\u{1f469}\u{200d}\u{1f33e}",                          // a farmer, made with a joiner
    "\u{639}\u{644}\u{6cc}\u{200c}\u{631}\u{636}\u{627}",  // Alireza, spelled with a non-joiner
  )

  expect field_with(["{name}: run when drops 3"])[7].name == name
}

test "a neighbour is found by any name that would be refused as theirs, and by no other" {
  field = field_with(["Zoë: run when drops 3"])
  expect ["ZOË", " bald  derek ", "Dot\u{200b}"].map(name => find(field, name)) == [7, 1, 2]
  expect ["Zoe", "Derek", "", "D\u{43e}t"].all(name => find(field, name) is none)
}

test "a dotted capital I makes a new name, and the flags of England and Scotland don't" {
  england = "\u{1f3f4}\u{e0067}\u{e0062}\u{e0065}\u{e006e}\u{e0067}\u{e007f}"
  scotland = "\u{1f3f4}\u{e0067}\u{e0062}\u{e0073}\u{e0063}\u{e0074}\u{e007f}"
  field = field_with(["İpek", "ipek", england].map(name => "{name}: run when drops 3"))
  expect ["İpek", "ipek", england, scotland].map(name => find(field, name)) == [7, 8, 9, 9]
}

test "a trigger can name a regular or any other entrant, and spells them as the league does" {
  field = field_with([
    "Al: run when drops 1",
    "Gran: bluff when al runs or ZOË runs, run when bald\u{a0}derek runs and D\u{200b}OT runs",
    "Zoë: run when mary jane runs",
    "Mary  Jane: run when gran runs",
  ])

  expect field[8..].map(entrant => entrant.habit.text()) == [
    "bluff when Al runs or Zoë runs, run when Bald Derek runs and Dot runs",
    "run when Mary  Jane runs",
    "run when Gran runs",
  ]
}

test "nobody can copy a stranger or themselves, anywhere in their habit" {
  (name, reason) = each(
    ("Derek", "nobody of that name lives on the terrace"),
    ("\u{200b}", "nobody of that name lives on the terrace"),
    ("gRAN", "nobody can copy themselves"),
  )

  habit = each(
    "run when {name} runs",
    "run carefully when drops 1 or Dot runs and {name} runs",
    "bluff when {name} runs, run when Dot runs",
  )

  expect field_with(["Gran: {habit}"]) fails BadEntry {
    problem: "Gran can't copy '{name}': {reason}",
  }
}

test "a name with 'and', 'or' or a comma in it can be entered, but not copied" {
  name = each("Tom and Jerry", "This OR That", "Smith, John")
  entry = "{name}: run when drops 1"
  expect field_with([entry])[7].name == name
  expect field_with([entry, "Gran: run when {name} runs"]) fails BadEntry { .. }
}
