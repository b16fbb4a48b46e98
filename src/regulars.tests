test "the terrace has the four neighbours that the spec describes" {
  field = field_with([]).map(entrant => entrant.habit)
  rules = field.map(habit => habit.run.text())
  expect rules.has("clouds 7") and rules.has("drops 1") and rules.has("runners 2")
  expect field.count(habit => not habit.bluff.groups.is_empty()) == 1
}

test "entrants join the seven regulars, and can't share a name with each other" {
  field = field_with(["Zoë: run when drops 3", "Al: run when clouds 2"])
  expect field[..7] == field_with([])
  expect field[7..].map(entrant => "{entrant.name}: {entrant.habit.text()}")
    == ["Zoë: run when drops 3", "Al: run when clouds 2"]
  expect field_with(["Zoë: run when drops 3", "ZOË: run when clouds 2"]) fails BadEntry {
    problem: "ZOË already lives on the terrace",
  }
}

test "an extra space or an invisible character doesn't make a new name" {
  name = each("Bald  Derek", "Dot\u{200b}")
  expect field_with(["{name}: run when drops 3"]) fails BadEntry {
    problem: "{name} already lives on the terrace",
  }
}
