import server/scenarios { CommandResult, run_command }

const printouts = embed "printouts/"

fn with_tool(scene: fn()) { scenarios.run(main, autostart: false, scene) }

// Checks that the command prints just what's in this file of printouts/. `excerpt` repeats the
// lines of it that the test is about.
fn expect_printout(arguments: Str, file: Str, excerpt: Str) {
  saved = printouts.first_where(((name, _)) => name == file) else panic("there's no such printout")
  stdout = saved.1.utf8_lossy()
  with_tool(() => { expect run_command(arguments) == CommandResult { stdout } })
  expect excerpt.lines().filter(line => not stdout.lines().has(line)) == []
}

// Checks that the command is refused, and that it prints and saves nothing else.
fn expect_refusal(arguments: Str, reason: Str) {
  with_tool(() => {
    expect run_command(arguments)
      == CommandResult { exit_code: 2, stderr: "laundry-cup: {reason}\n" }
    expect scenarios.read_file("laundry-cup.svg") is none
  })
}

// Playing a season

test "the same seed gives the same season, and another seed another" with scenarios {
  with_tool(() => {
    first = run_command("--storms 1 --seed 5")
    expect first.exit_code == 0 and first.stdout.contains("after 1 storm\n")
    expect run_command("--storms 1 --seed 5") == first
    expect run_command("--storms 1 --seed -5").stdout != first.stdout
  })
}

test "a season has 12 storms, or as many as are asked for" with scenarios {
  (arguments, storms) = each(("", 12), ("--storms 13", 13))
  with_tool(() => {
    printed = run_command(arguments).stdout
    expect printed.contains("after {storms} storms\n")
      and printed.contains(" of {storms * 7}, with")
  })
}

test "a season needs a storm" with scenarios {
  expect_refusal("--storms 0", "--storms: has to be 1 or more (see --help)")
}

test "every lead change counts toward the highlight, however short the lead" with scenarios {
  expect_printout(
    "--seed 131 --storms 12",
    "short_leads.txt",
    "HIGHLIGHT: Match 43 of 84, with 7 lead changes",
  )

  // Sly Sid takes three leads, and Bald Derek has each back within three tenths of a second.
  changes = season.play_season(regulars.field_with([]), 131, 12).highlight.lead_changes
  (pru, sid, derek) = (2, 4, 6)
  expect changes.map(change => (change.moment, change.to))
    == [(188, sid), (190, derek), (194, sid), (197, derek), (200, sid), (203, derek), (229, pru)]
}

test "the help shows how to follow and to watch" with scenarios {
  with_tool(() => {
    help = run_command("--help").stdout
    expect help.contains("--follow NAME") and help.contains("--watch WHICH")
  })
}

test "the help shows how to copy a neighbour" with scenarios {
  with_tool(() => { expect run_command("--help").stdout.contains("NAME runs") })
}

// The film

test "the highlight is saved where it's asked for" with scenarios {
  with_tool(() => {
    expect run_command("--storms 1").exit_code == 0
    expect run_command("--storms 1 -o again.svg").exit_code == 0
    svg = scenarios.read_file("laundry-cup.svg") else ""
    expect svg.starts_with("<svg xmlns=") and scenarios.read_file("again.svg") == svg
  })
}

test "a film that can't be saved is a failure" with scenarios {
  with_tool(() => {
    expect run_command("--storms 1 -o nowhere/cup.svg") == CommandResult {
      exit_code: 1,
      stderr: "laundry-cup: can't save the highlight: \"nowhere/cup.svg\": no such file or folder\n",
    }
  })
}

test "Sly Sid isn't said to be in front once he has lost the lead" with scenarios {
  with_tool(() => {
    expect run_command("--seed 131").exit_code == 0
    svg = scenarios.read_file("laundry-cup.svg") else panic("it was saved")
    is_said = svg.contains("And now Sly Sid is in front! Bald Derek has been hung out to dry.")
    expect not is_said
  })
}

test "a long habit isn't shrunk to a smear in the film" with scenarios {
  habit = "bluff when seconds 4, run carefully when clouds 7 and runners 1 or Bald Derek runs and "
    + "clouds 6 or drops 3"
  with_tool(() => {
    expect run_command("--storms 1 -e 'Gran: {habit}'").exit_code == 0
    svg = scenarios.read_file("laundry-cup.svg") else panic("it was saved")
    drawn = svg.split_text("font-size='").filter(text => text.contains(">bluff when seconds 4"))
    sizes = drawn.filter_map(text => text.cut('\'').0.to_float())
    expect sizes.size == 2
    expect sizes.filter(size => size < 8.0) == []
  })
}

// Entering a neighbour

test "an entrant joins the league, and plays by their own rule" with scenarios {
  with_tool(() => {
    lines = run_command("--storms 1 --enter 'Gran: run when seconds 999'").stdout.lines()
    row = lines.first_where(line => line.contains("Gran")) else ""
    expect row.words().list().join(" ") == "8 Gran 0 8 0 48 0 0 run when seconds 999"
  })
}

test "everyone who's entered plays" with scenarios {
  with_tool(() => {
    printed = run_command("--storms 1 -e 'Al: run when drops 3' -e 'Vi: run when clouds 8'").stdout
    expect printed.contains(" of 9, with") and printed.contains(" Al ") and printed.contains(" Vi ")
  })
}

test "a long habit is printed whole" with scenarios {
  expect_printout(
    "--seed 1 --storms 1 -e 'Gran: bluff when seconds 4, run carefully when clouds 7 and runners 1 or Bald Derek runs and clouds 6 or drops 3'",
    "long_habit.txt",
    """
      #  Neighbour     Points  Played  Won  Soaked  Splashes  Stampedes  Habit
      4  Gran          11,087       8    1      17         0          1  bluff when seconds 4, run carefully when clouds 7 and runners 1 or Bald Derek runs and clouds 6 or drops 3
      """,
  )
}

test "an entrant can't have a regular's name" with scenarios {
  expect_refusal("-e 'dot: run when drops 1'", "dot already lives on the terrace")
}

test "two entrants can't share a name, even in different case" with scenarios {
  expect_refusal(
    "-e 'Gran: run when drops 1' -e 'gran: run when drops 2'",
    "gran already lives on the terrace",
  )
}

test "a wrong entry is quoted, with what's wrong with it" with scenarios {
  expect_refusal(
    "-e 'Gran: run when clouds 10'",
    "can't enter 'Gran: run when clouds 10': clouds get no darker than 9",
  )
}

test "a habit can't be just a bluff" with scenarios {
  expect_refusal(
    "-e 'Gran: bluff when clouds 3'",
    "can't enter 'Gran: bluff when clouds 3': even a bluffer needs a 'run when ...'",
  )
}

// Following a neighbour

test "a favourite's form comes after the usual results, and its totals agree with the league"
    with scenarios {
  expect_printout(
    "--seed 1 --storms 2 -e 'Gran: run when clouds 7 and runners 1 or drops 1' --follow gran",
    "form.txt",
    """
      #  Neighbour     Points  Played  Won  Soaked  Splashes  Stampedes  Habit
      2  Gran          25,743      16    2       2         7          2  run when clouds 7 and runners 1 or drops 1

      INQUIRY: The Major started it, and 3 neighbours followed.

      FORM: Gran

      Because                 Matches  Won  Points  Rain   Pool  Average
      clouds 7 and runners 1       13    2  22,191   773  4,231    1,707
      drops 1                       3    0   3,552     0    255    1,184
      never                         0    0       0     0      0        -
      all                          16    2  25,743   773  4,486    1,608
      """,
  )
}

test "a repeated part's matches go to its first row" with scenarios {
  expect_printout(
    "--seed 3 --storms 1 -e 'Vi: run carefully when runners 1 and seconds 12 or seconds 12 or runners 2 or seconds 12' --follow Vi --watch best",
    "repeated_part.txt",
    """
      Because                   Matches  Won  Points  Rain  Pool  Average
      runners 1 and seconds 12        0    0       0     0     0        -
      seconds 12                      6    0  10,802     0     0    1,800
      runners 2                       2    0   2,587     0     0    1,293
      seconds 12                      0    0       0     0     0        -
      never                           0    0       0     0     0        -
      all                             8    0  13,389     0     0    1,673
      """,
  )
}

test "someone who only ever bluffs never ran" with scenarios {
  expect_printout(
    "--seed 4 --storms 1 -e 'Rip: bluff when seconds 3, run when drops 14' -e 'Van: run when seconds 999' --follow Rip --watch 9",
    "only_bluffs.txt",
    """
      #  Neighbour     Points  Played  Won  Soaked  Splashes  Stampedes  Habit
      8  Rip                0       9    0      54         0          4  bluff when seconds 3, run when drops 14

      Because   Matches  Won  Points    Rain  Pool  Average
      drops 14        0    0       0       0     0        -
      never           9    0       0  24,826     0        0
      all             9    0       0  24,826     0        0
      """,
  )
}

test "a name with 'and' in it can be entered and followed" with scenarios {
  expect_printout(
    "--seed 9 --storms 1 -e 'Tom and Jerry: run carefully when drops 2' --follow 'tom AND jerry' --watch best",
    "follow_name_with_and.txt",
    """
      #  Neighbour      Points  Played  Won  Soaked  Splashes  Stampedes  Habit
      7  Tom and Jerry   8,818       8    0      28         0          0  run carefully when drops 2

      FORM: Tom and Jerry
      """,
  )
}

test "a stranger can't be followed" with scenarios {
  expect_refusal(
    "--storms 1 --follow Gran",
    "can't follow 'Gran': nobody of that name lives on the terrace",
  )
}

// Watching a match

test "the chosen match is printed in place of the highlight" with scenarios {
  expect_printout(
    "--seed 1 --storms 1 --watch 1",
    "watch_number.txt",
    "REPLAY: Match 1 of 7, with 0 lead changes",
  )
}

test "of the matches with the best place, the best is the one with the most points" with scenarios {
  expect_printout(
    "--seed 3 --storms 1 -e 'Vi: run carefully when runners 1 and seconds 12 or seconds 12 or runners 2 or seconds 12' --follow Vi --watch best",
    "repeated_part.txt",
    """
      REPLAY: Match 7 of 8, with 0 lead changes

      Match  Garden  Place  Points  Rain  Pool   Ran  Because     Saw
          1       5      2   1,809     0     0  12.0  seconds 12  -
          3       3     =2   1,783     0     0  12.0  seconds 12  -
          5       1      2   1,763     0     0  12.0  seconds 12  -
          7       7      2   1,847     0     0  12.0  seconds 12  -
      """,
  )
}

test "the worst match is the one in which most was lost" with scenarios {
  expect_printout(
    "--seed 20 --storms 1 --follow 'sly  sid' --watch worst",
    "watch_worst.txt",
    """
      REPLAY: Match 2 of 7, with 1 lead change

      Match  Garden  Place  Points   Rain  Pool   Ran  Because  Saw
          1       7     =3       0  2,312     0  18.8  drops 2  -
          2       6     =3       0  2,314     0  18.8  drops 2  -
      """,
  )
}

test "a watched match can have no stampede" with scenarios {
  expect_printout(
    "--seed 101 --storms 1 --watch 5",
    "no_stampede.txt",
    "INQUIRY: Sly Sid went first, but nobody followed.",
  )
}

test "a watched match can be a dead heat, in which first place is shared and isn't a win"
    with scenarios {
  expect_printout(
    "--seed 5 --storms 2 --follow 'Auntie Pru' --watch 13",
    "dead_heat.txt",
    """
      Garden  Neighbour     Points  Washing
           3  Auntie Pru      2294  sock 197, sock 200, sheet 612, shirt 418, pants 213, sheet 654
           5  Mrs Nimbus      2294  sock 184, sheet 567, sock 194, sheet 597, pants 248, shirt 504

      Match  Garden  Place  Points   Rain  Pool   Ran  Because                 Saw
          6       1      1   1,811      0     0  14.0  clouds 6 and runners 1  Mrs Nimbus
         13       3     =1   2,294      0     0  18.2  clouds 6 and runners 1  Mrs Nimbus

      Because                 Matches  Won  Points   Rain   Pool  Average
      all                          14    1  21,128  6,488  4,213    1,509
      """,
  )
}

test "a watched match can be a washout" with scenarios {
  expect_printout(
    "--seed 275 --storms 17 --watch 116",
    "washout.txt",
    """
      Garden  Neighbour     Points  Washing
           1  Bald Derek         0  pants rain, sock rain, sock rain, sheet rain, sheet rain, shirt rain
           2  Auntie Pru         0  sheet rain, sheet rain, sock rain, sock rain, shirt pool, pants pool
           3  Mrs Nimbus         0  sock rain, sheet rain, sock rain, pants rain, shirt rain, sheet rain
           4  Dot                0  shirt rain, sock rain, sheet rain, pants rain, sheet rain, sock rain
           5  Nervous Nell       0  sheet rain, sock rain, sheet rain, shirt rain, sock rain, pants rain
           6  The Major          0  sheet rain, sock rain, shirt rain, sock rain, pants rain, sheet pool
           7  Sly Sid            0  sock rain, pants rain, sock rain, shirt rain, sheet rain, sheet rain
      """,
  )
}

test "a match that there isn't can't be watched" with scenarios {
  which = each("15", "0", "-1", "99999999999999999999", "1.5", "last", "")
  expect_refusal(
    "--storms 2 --follow Dot --watch '{which}'",
    "can't watch '{which}': there are 14 matches, so choose a number from 1 to 14, best or worst",
  )
}

test "there's no best or worst match unless someone is followed" with scenarios {
  which = each("best", "worst")
  expect_refusal(
    "--storms 1 --watch {which}",
    "--watch {which} needs --follow, to say whose {which} match",
  )
}

// Copying a neighbour by name

test "someone who copies Bald Derek runs when they see him go" with scenarios {
  expect_printout(
    "--seed 51 --storms 1 -e 'Gran: run when Bald Derek runs or drops 1' --follow Gran --watch 6",
    "copy_regular.txt",
    """
      Match  Garden  Place  Points  Rain  Pool   Ran  Because          Saw
          6       8      3     979     0   605  11.8  Bald Derek runs  Bald Derek
      """,
  )
}

test "a copied name is spelled as the league has it, and a bluff counts" with scenarios {
  expect_printout(
    "--seed 128 --storms 1 -e 'Gran: run carefully when sly  SID runs or clouds 5' --follow Gran --watch 8",
    "copy_bluffer.txt",
    """
      #  Neighbour     Points  Played  Won  Soaked  Splashes  Stampedes  Habit
      5  Gran           8,165       8    0       0         0          5  run carefully when Sly Sid runs or clouds 5

      INQUIRY: Sly Sid started it with an empty basket, and 5 neighbours followed.

      Match  Garden  Place  Points  Rain  Pool  Ran  Because       Saw
          8       8      6     764     0     0  2.7  Sly Sid runs  Sly Sid
      """,
  )
}

test "an entrant can copy one who's entered later" with scenarios {
  expect_printout(
    "--seed 79 --storms 1 -e 'Vi: run when Len runs and clouds 6 or clouds 9' -e 'Len: run when clouds 9' --follow Vi --watch 9",
    "copy_later_entrant.txt",
    """
      Match  Garden  Place  Points  Rain  Pool   Ran  Because                Saw
          9       9      6   1,039     0   926  15.4  Len runs and clouds 6  Len
      """,
  )
}

test "a bluff can be set to copy a neighbour, and the form has only the real run" with scenarios {
  expect_printout(
    "--seed 3 --storms 1 -e 'Len: bluff when Mrs Nimbus runs, run when clouds 7' --follow Len --watch 4",
    "copy_on_bluff.txt",
    """
      #  Neighbour     Points  Played  Won  Soaked  Splashes  Stampedes  Habit
      8  Len            6,835       8    0       0         4          0  bluff when Mrs Nimbus runs, run when clouds 7

      Because   Matches  Won  Points  Rain   Pool  Average
      clouds 7        8    0   6,835     0  1,463      854
      never           0    0       0     0      0        -
      all             8    0   6,835     0  1,463      854
      """,
  )
}

test "two entrants can wait for each other, and both get soaked" with scenarios {
  expect_printout(
    "--seed 1 --storms 1 -e 'Vi: run when Len runs' -e 'Len: run when Vi runs' --follow Vi",
    "copy_each_other.txt",
    """
      #  Neighbour     Points  Played  Won  Soaked  Splashes  Stampedes  Habit
      8  Vi                 0       9    0      54         0          0  run when Len runs
      8  Len                0       9    0      54         0          0  run when Vi runs

      Because   Matches  Won  Points    Rain  Pool  Average
      Len runs        0    0       0       0     0        -
      never           9    0       0  25,362     0        0
      all             9    0       0  25,362     0        0
      """,
  )
}

test "a stranger can't be copied" with scenarios {
  expect_refusal(
    "-e 'Gran: run when Derek runs'",
    "Gran can't copy 'Derek': nobody of that name lives on the terrace",
  )
}

test "nobody can copy themselves" with scenarios {
  expect_refusal(
    "-e 'Gran: bluff when GRAN runs, run when drops 1'",
    "Gran can't copy 'GRAN': nobody can copy themselves",
  )
}

test "a name with 'and' in it can't be copied, and the refusal says why" with scenarios {
  expect_refusal(
    "-e 'Gran: run when Tom and Jerry runs' -e 'Tom and Jerry: run when drops 1'",
    "can't enter 'Gran: run when Tom and Jerry runs': expected a trigger such as 'drops 2', but "
      + "found 'tom'. A name with 'and', 'or' or a comma in it can't be used in a trigger",
  )
}

test "a name with a comma in it can't be copied, and the refusal says why" with scenarios {
  expect_refusal(
    "-e 'Smith, Jr: run when drops 1' -e 'Gran: run when drops 2 or Smith, Jr runs'",
    "can't enter 'Gran: run when drops 2 or Smith, Jr runs': expected a trigger such as 'drops 2', "
      + "but found 'smith'. A name with 'and', 'or' or a comma in it can't be used in a trigger",
  )
}

// Whom a copier has followed

test "the inquiry doesn't blame someone whom a copier didn't need" with scenarios {
  rule = each("Bald Derek runs", "Bald Derek runs and runners 1")
  with_tool(() => {
    lines = run_command("-e 'Gran: run when {rule}' --follow Gran --watch 81").stdout.lines()
    expect lines.has("INQUIRY: Bald Derek started it, and 2 neighbours followed.")
    row = lines.first_where(line => line.trim().starts_with("81 ")) else ""
    expect row.ends_with("{rule}  Bald Derek")
  })
}

test "a named neighbour who meets the count is the only one followed" with scenarios {
  expect_printout(
    "--seed 2 --storms 1 -e 'Gran: run when Bald Derek runs and runners 1' --follow Gran --watch 4",
    "name_meets_count.txt",
    """
      INQUIRY: Bald Derek started it, and 2 neighbours followed.

      Match  Garden  Place  Points   Rain  Pool   Ran  Because                        Saw
          4       2     =3       0  2,210     0  18.7  Bald Derek runs and runners 1  Bald Derek
      """,
  )
}

test "two named neighbours meet a count of two" with scenarios {
  expect_printout(
    "--seed 4 --storms 1 -e 'Gran: run when runners 2 and Sly Sid runs and Nervous Nell runs or clouds 9' --follow Gran --watch 1",
    "two_names_meet_count.txt",
    """
      Match  Garden  Place  Points  Rain   Pool   Ran  Because                                           Saw
          5       1      7     539     0    237   4.6  runners 2 and Sly Sid runs and Nervous Nell runs  Sly Sid, Nervous Nell
      """,
  )
}

test "a bluff follows just the named neighbour who meets its count" with scenarios {
  // Gran also sees Nervous Nell, whom Sly Sid drew out, but isn't counted as his third follower.
  expect_printout(
    "--seed 1 --storms 1 -e 'Gran: bluff when Mrs Nimbus runs and runners 1, run when drops 2' --follow Gran --watch 2",
    "bluff_name_meets_count.txt",
    "INQUIRY: Sly Sid started it with an empty basket, and 2 neighbours followed.",
  )
}

test "whom they followed goes by the part that sent them, even if a later part also held"
    with scenarios {
  expect_printout(
    "--seed 6 --storms 1 -e 'Gran: run when runners 2 or Dot runs' --follow Gran",
    "later_part_holds.txt",
    """
      Match  Garden  Place  Points   Rain  Pool   Ran  Because    Saw
          7       2      7   1,019    630   654  18.3  Dot runs   Dot
          8       1      8       0  1,464   888  19.2  runners 2  Sly Sid, Dot, Nervous Nell
      """,
  )
}

test "a name that is written twice counts once, and the highest count has to be met"
    with scenarios {
  expect_printout(
    "--seed 1 --storms 1 -e 'Gran: run when Dot runs and dot runs and runners 1 and runners 2' --follow Gran --watch 1",
    "name_written_twice.txt",
    """
      Match  Garden  Place  Points   Rain  Pool   Ran  Because                                            Saw
          1       6      5   1,608      0   642  18.2  Dot runs and Dot runs and runners 1 and runners 2  Sly Sid, The Major, Mrs Nimbus, Dot
          3       4      1   2,147      0     0  16.8  Dot runs and Dot runs and runners 1 and runners 2  Dot, Nervous Nell
      """,
  )
}
