fn runs(habit: Str, senses: Senses) -> Bool {
  parse_habit(habit).run.first_firing_part(senses) is not none
}

fn problem_with(entry: Str) -> Text {
  _ = parse_entrant(entry) catch bad { return bad.problem }
  "nothing"
}

test "each trigger reads its own sense, and fires from its number up" {
  senses = Senses { clouds: 2, drops: 4, runners: ["A", "B", "C", "D", "E", "F"], seconds: 8 }
  (word, reading) = each(("clouds", 2), ("drops", 4), ("runners", 6), ("seconds", 8))
  expect runs("run when {word} {reading - 1}", senses)
  expect runs("run when {word} {reading}", senses)
  expect not runs("run when {word} {reading + 1}", senses)
}

test "a name fires for that runner, and for no other" {
  trigger = Trigger.runs("Dot")
  expect trigger.fires(Senses { runners: ["Sly Sid", "Dot"] })
  expect not trigger.fires(Senses { runners: ["Sly Sid", "Dotty"], clouds: 9, drops: 9 })
}

test "'and' binds tighter than 'or'" {
  dot: List<Str> = ["Dot"]
  senses = Senses { clouds: each(0, 7), runners: dot[..each(0, 1)], drops: each(0, 2) }
  expected = (senses.clouds == 7 and senses.runners.size == 1) or senses.drops == 2
  expect runs("run when clouds 7 and runners 1 or drops 2", senses) == expected
}

test "case, spacing and the order of clauses are the user's choice" {
  entrant = parse_entrant("  Zoë O'Neil :RUN  Carefully when drops 2 ,bluff when seconds 5")
  expect entrant.name == "Zoë O'Neil"
  expect entrant.habit.text() == "bluff when seconds 5, run carefully when drops 2"
}

test "a name is whatever comes before 'runs'" {
  habit = parse_habit("BLUFF when Dot RUNS, run when  sly  SID runs AND drops 1 OR Zoë runs")
  expect habit.text() == "bluff when Dot runs, run when sly SID runs and drops 1 or Zoë runs"
}

type Level = Int where 1 <= it <= darkest_cloud

// Some of these names look like other parts of a habit.
const names: List<Text> = ["Dot", "Bald Derek", "drops", "clouds 7", "runs", "run when", "Sandy"]

type Name = Int where 0 <= it < names.size
type TriggerSample = at_least(Sense, Level) | runs(Name)
type Part = List<TriggerSample> where it.size > 0
type Parts = List<Part> where it.size > 0

fn rule_of(parts: [Part]) -> Rule {
  Rule {
    parts: parts.map(part => part.map(sample => match sample {
      :at_least(sense, level) => Trigger.at_least(sense, level)
      :runs(name) => Trigger.runs(names[name])
    })),
  }
}

test "a habit reads back as it was written" (run: Parts, bluff: List<Part>, is_careful: Bool) {
  habit = Habit { run: rule_of(run), bluff: rule_of(bluff), is_careful }
  expect parse_entrant("Gran: {habit.text()}") == Entrant { name: "Gran", habit }
}

test "a bad entry is refused with the reason" {
  (entry, reason) = each(
    ("Gran", "a name, a colon and a habit"),
    (" : run when drops 1", "blank"),
    ("\u{3164}: run when drops 1", "blank"),
    ("\u{2800}: run when drops 1", "blank"),
    ("G\nran: run when drops 1", "control character"),
    ("Gran:", "a habit is one"),
    ("Gran: run when drops 1, run when drops 2", "a habit is one"),
    ("Gran: run when drops 1, run carefully when drops 2", "a habit is one"),
    ("Gran: run carefully when drops 1, run when drops 2", "a habit is one"),
    ("Gran: bluff when drops 1, bluff when drops 2, run when drops 3", "a habit is one"),
    ("Gran: bluff when drops 1", "even a bluffer"),
    ("Gran: run when", "expected a trigger"),
    ("Gran: run when drops 1 or", "expected a trigger"),
    ("Gran: run when and drops 1", "expected a trigger"),
    ("Gran: run when drops 1 clouds 2", "found 'drops 1 clouds 2'"),
    ("Gran: run when runs", "found 'runs'"),
    ("Gran: run when Dot runs drops 1", "found 'dot runs drops 1'"),
    ("Gran: run when knees 1", "'knees' isn't one of"),
    ("Gran: run when drops few", "'few' isn't a count"),
    ("Gran: run when seconds 99999999999999999999", "isn't a count"),
    ("Gran: run when runners 0", "1 or more"),
    ("Gran: run when clouds 10", "no darker than 9"),
  )

  expect problem_with(entry).contains(reason)
}

const advice = "A name with 'and', 'or' or a comma in it can't be used in a trigger"

test "however a name comes apart, and wherever it's used, the refusal says why" {
  // Between them, these are every way not to be a trigger.
  first = each("", "Tom", "Old Tom", "Good Old Tom", "Drops Jr", "Runners 0", "Clouds 10")
  name = "{first}{each(" and ", " OR ", ", ", ",")}Jerry"
  habit = each(
    "run when {name} runs",
    "run carefully when drops 1 or {name} RUNS and clouds 2",
    "bluff when {name} runs,run when drops 1",
    "run when {name} runs.",
  )

  expect problem_with("Gran: {habit}").ends_with(". {advice}")
}

test "that advice is only for a habit that has the word 'runs' and a bad trigger" {
  problem = problem_with(
    each(
      "Gran: run when Tom and Jerry",
      "Gran: run when reruns 2",
      "Gran runs: run when knees 1",
      "Gran: bluff when Dot runs",
      "Gran: walk when Dot runs",
      "Gran: run when Dot runs, run when drops 1",
    )
  )

  expect problem != "nothing" and not problem.contains(advice)
}

test "no entry crashes the reader" (words: List<Text>) {
  _ = problem_with("Gran: run when {words.join(" ")}")
  _ = problem_with(words.join(":"))
}
