import server/scenarios { CommandResult, run_command }

fn with_tool(scene: fn()) { scenarios.run(main, autostart: false, scene) }

test "the same seed gives the same season, and another seed another" with scenarios {
  with_tool(() => {
    first = run_command("--storms 1 --seed 5")
    expect first.exit_code == 0 and first.stdout.contains("after 1 storm\n")
    expect run_command("--storms 1 --seed 5") == first
    expect run_command("--storms 1 --seed -5").stdout != first.stdout
  })
}

test "a season has 12 storms, or as many as are asked for" with scenarios {
  (arguments, storms) = each(("", 12), ("--storms 13", 13))
  with_tool(() => {
    printed = run_command(arguments).stdout
    expect printed.contains("after {storms} storms\n")
      and printed.contains(" of {storms * 7}, with")
  })
}

test "an entrant joins the league, and plays by their own rule" with scenarios {
  with_tool(() => {
    lines = run_command("--storms 1 --enter 'Gran: run when seconds 999'").stdout.lines()
    row = lines.first_where(line => line.contains("Gran")) else ""
    expect row.words().list().join(" ") == "8 Gran 0 8 0 48 0 0 run when seconds 999"
  })
}

test "everyone who's entered plays" with scenarios {
  with_tool(() => {
    printed = run_command("--storms 1 -e 'Al: run when drops 3' -e 'Vi: run when clouds 8'").stdout
    expect printed.contains(" of 9, with") and printed.contains(" Al ") and printed.contains(" Vi ")
  })
}

test "a wrong command line is refused" with scenarios {
  with_tool(() => {
    expect run_command("--storms 0").exit_code == 2
    expect run_command("-e 'dot: run when drops 1'")
      == CommandResult { exit_code: 2, stderr: "laundry-cup: dot already lives on the terrace\n" }
    expect run_command("-e 'Gran: run when clouds 10'") == CommandResult {
      exit_code: 2,
      stderr: "laundry-cup: can't enter 'Gran: run when clouds 10': clouds get no darker than 9\n",
    }
  })
}

test "the highlight is saved where it's asked for" with scenarios {
  with_tool(() => {
    expect run_command("--storms 1").exit_code == 0
    expect run_command("--storms 1 -o again.svg").exit_code == 0
    svg = scenarios.read_file("laundry-cup.svg") else ""
    expect svg.starts_with("<svg xmlns=") and scenarios.read_file("again.svg") == svg
    expect run_command("--storms 1 -o nowhere/cup.svg") == CommandResult {
      exit_code: 1,
      stderr: "laundry-cup: can't save the highlight: \"nowhere/cup.svg\": no such file or folder\n",
    }
  })
}

test "a followed neighbour's form comes after the usual results" with scenarios {
  arguments =
    "--seed 1 --storms 2 -e 'Gran: run when clouds 7 and runners 1 or drops 1' --follow gran"
  stdout = """
    THE BACK GARDEN LAUNDRY CUP, after 2 storms

    #  Neighbour     Points  Played  Won  Soaked  Splashes  Stampedes  Habit
    1  The Major     25,879      16    1       0         7          4  run when seconds 15 or runners 3
    2  Gran          25,743      16    2       2         7          2  run when clouds 7 and runners 1 or drops 1
    3  Mrs Nimbus    25,090      16    1      23         0          1  run carefully when clouds 7
    4  Dot           23,694      16    2      12         6          0  run when runners 2
    5  Auntie Pru    23,564      16    2       7         7          0  run when clouds 6 and runners 1
    6  Bald Derek    23,286      16    5      17         7          0  run when drops 1
    7  Nervous Nell  22,086      16    1       6         7          0  run when runners 1
    8  Sly Sid       12,256      16    2      50         7          9  bluff when clouds 5, run when drops 2

    HIGHLIGHT: Match 7 of 16, with 3 lead changes

    Garden  Neighbour     Points  Washing
         1  Dot                0  pants rain, shirt rain, sheet rain, sock rain, sock rain, sheet rain
         2  Nervous Nell       0  pants rain, shirt rain, sock rain, sock rain, sheet rain, sheet rain
         3  Sly Sid          402  sheet rain, sheet rain, shirt 402, sock pool, sock pool, pants pool
         4  Auntie Pru      2257  sock 194, sheet 594, pants 203, shirt 414, sheet 636, sock 216
         5  Bald Derek      2226  sheet 579, pants 198, sock 201, sheet 615, shirt 420, sock 213
         6  The Major       1352  sheet 492, shirt 338, sheet 522, pants pool, sock pool, sock pool
         7  Mrs Nimbus      1549  sheet 558, pants 192, sock 196, sheet 603, sock rain, shirt rain
         8  Gran            1679  pants 202, sock 205, sheet 627, sock 213, shirt 432, sheet pool

    INQUIRY: The Major started it, and 3 neighbours followed.

    FORM: Gran

    Match  Garden  Place  Points  Rain  Pool   Ran  Because                 Saw
        1       6      7   1,432     0   576  16.0  clouds 7 and runners 1  Mrs Nimbus
        2       5      1   2,160     0     0  17.4  clouds 7 and runners 1  The Major, Mrs Nimbus, Nervous Nell
        3       4      1   2,147     0     0  16.8  clouds 7 and runners 1  Dot, Nervous Nell
        4       3      7     584     0   255   5.4  drops 1                 -
        5       2      8     930     0     0   5.8  drops 1                 -
        6       1      2   2,038     0     0  15.9  drops 1                 -
        7       8      3   1,679     0   663  18.8  clouds 7 and runners 1  Mrs Nimbus
        8       7      6   1,505     0   600  16.8  clouds 7 and runners 1  Mrs Nimbus
        9       8      2   2,267     0     0  18.1  clouds 7 and runners 1  Dot
       10       7      2   2,168     0     0  17.1  clouds 7 and runners 1  Dot, Mrs Nimbus
       11       6      7   1,122     0   995  16.4  clouds 7 and runners 1  Mrs Nimbus, The Major
       12       5      5   1,231     0   748  15.5  clouds 7 and runners 1  Mrs Nimbus
       13       4      3   2,016     0     0  15.8  clouds 7 and runners 1  The Major
       14       3      3   2,025     0     0  16.2  clouds 7 and runners 1  Mrs Nimbus
       15       2      7   1,050     0   649  13.1  clouds 7 and runners 1  Mrs Nimbus
       16       1      5   1,389   773     0  16.9  clouds 7 and runners 1  The Major

    Because                 Matches  Won  Points  Rain   Pool  Average
    clouds 7 and runners 1       13    2  22,191   773  4,231    1,707
    drops 1                       3    0   3,552     0    255    1,184
    never                         0    0       0     0      0        -
    all                          16    2  25,743   773  4,486    1,608

    """

  with_tool(() => { expect run_command(arguments) == CommandResult { stdout } })
}

// Checks that the command is refused, and that it prints and saves nothing else.
fn expect_refusal(arguments: Str, reason: Str) {
  with_tool(() => {
    expect run_command(arguments)
      == CommandResult { exit_code: 2, stderr: "laundry-cup: {reason}\n" }
    expect scenarios.read_file("laundry-cup.svg") is none
  })
}

test "a stranger can't be followed" with scenarios {
  expect_refusal(
    "--storms 1 --follow Gran",
    "can't follow 'Gran': nobody of that name lives on the terrace",
  )
}

test "the chosen match is printed in place of the highlight" with scenarios {
  arguments = "--seed 1 --storms 1 --watch 1"
  stdout = """
    THE BACK GARDEN LAUNDRY CUP, after 1 storm

    #  Neighbour     Points  Played  Won  Soaked  Splashes  Stampedes  Habit
    1  Auntie Pru    12,150       7    1       0         3          0  run when clouds 6 and runners 1
    2  The Major     11,791       7    1       0         3          3  run when seconds 15 or runners 3
    3  Bald Derek    10,904       7    1       1         3          1  run when drops 1
    4  Mrs Nimbus    10,189       7    0      11         0          2  run carefully when clouds 7
    5  Nervous Nell   9,405       7    1       2         3          0  run when runners 1
    6  Sly Sid        8,451       7    1      11         3          1  bluff when clouds 5, run when drops 2
    7  Dot            8,198       7    2       9         3          0  run when runners 2

    REPLAY: Match 1 of 7, with 0 lead changes

    Garden  Neighbour     Points  Washing
         1  Bald Derek      2038  pants 174, shirt 356, sheet 549, sock 187, sock 190, sheet 582
         2  The Major       1942  pants 165, shirt 338, sock 172, sock 175, sheet 537, sheet 555
         3  Auntie Pru      1472  sheet 537, sheet 555, shirt 380, sock pool, sock pool, pants pool
         4  Mrs Nimbus      1225  sock 167, sheet 516, pants 178, shirt 364, sheet rain, sock rain
         5  Sly Sid         2347  sheet 612, pants 209, sock 212, sheet 648, shirt 442, sock 224
         6  Dot             1256  sheet 456, shirt 314, sheet 486, pants pool, sock pool, sock pool
         7  Nervous Nell    1217  sheet 438, pants 151, sock 154, sheet 474, sock pool, shirt pool

    INQUIRY: Sly Sid started it with an empty basket, and 2 neighbours followed.

    """

  with_tool(() => { expect run_command(arguments) == CommandResult { stdout } })
}

test "the worst match is the one in which most was lost" with scenarios {
  arguments = "--seed 20 --storms 1 --follow 'sly  sid' --watch worst"
  stdout = """
    THE BACK GARDEN LAUNDRY CUP, after 1 storm

    #  Neighbour     Points  Played  Won  Soaked  Splashes  Stampedes  Habit
    1  The Major      7,505       7    4      11         3          0  run when seconds 15 or runners 3
    2  Mrs Nimbus     7,192       7    2      16         0          5  run carefully when clouds 7
    3  Nervous Nell   2,783       7    0      22         3          0  run when runners 1
    4  Bald Derek     2,691       7    1      28         3          0  run when drops 1
    5  Auntie Pru     2,626       7    0      22         3          0  run when clouds 6 and runners 1
    6  Dot              853       7    0      30         3          0  run when runners 2
    7  Sly Sid            0       7    0      34         3          2  bluff when clouds 5, run when drops 2

    REPLAY: Match 2 of 7, with 1 lead change

    Garden  Neighbour     Points  Washing
         1  Nervous Nell       0  pants rain, sock rain, sheet rain, shirt rain, sheet pool, sock pool
         2  The Major          0  sheet rain, shirt rain, sheet rain, pants pool, sock pool, sock pool
         3  Mrs Nimbus       794  sock 126, shirt 260, sheet 408, sheet rain, sock rain, pants rain
         4  Bald Derek      1488  pants rain, sheet 537, sock 183, shirt rain, sock 189, sheet 579
         5  Dot                0  sheet rain, pants rain, sock rain, sock rain, shirt rain, sheet rain
         6  Sly Sid            0  sock rain, sheet rain, sheet rain, shirt rain, pants rain, sock rain
         7  Auntie Pru         0  sheet rain, sheet rain, shirt rain, sock rain, pants rain, sock rain

    INQUIRY: Mrs Nimbus started it, and 2 neighbours followed.

    FORM: Sly Sid

    Match  Garden  Place  Points   Rain  Pool   Ran  Because  Saw
        1       7     =3       0  2,312     0  18.8  drops 2  -
        2       6     =3       0  2,314     0  18.8  drops 2  -
        3       5     =2       0  2,221     0  17.8  drops 2  -
        4       4     =5       0  2,122     0  16.6  drops 2  -
        5       3     =4       0  2,111     0  16.7  drops 2  -
        6       2      7       0  1,531   367  14.9  drops 2  -
        7       1     =5       0  1,759   187  15.1  drops 2  -

    Because  Matches  Won  Points    Rain  Pool  Average
    drops 2        7    0       0  14,370   554        0
    never          0    0       0       0     0        -
    all            7    0       0  14,370   554        0

    """

  with_tool(() => { expect run_command(arguments) == CommandResult { stdout } })
}

test "a repeated part's matches go to its first row, and the best match is by place"
    with scenarios {
  arguments = "--seed 3 --storms 1 -e 'Vi: run carefully when runners 1 and seconds 12 or seconds 12 or runners 2 or seconds 12' --follow Vi --watch best"
  stdout = """
    THE BACK GARDEN LAUNDRY CUP, after 1 storm

    #  Neighbour     Points  Played  Won  Soaked  Splashes  Stampedes  Habit
    1  Bald Derek    14,091       8    2       0         4          1  run when drops 1
    2  Vi            13,389       8    0       0         0          0  run carefully when runners 1 and seconds 12 or seconds 12 or runners 2 or seconds 12
    3  Sly Sid       13,245       8    4       9         4          2  bluff when clouds 5, run when drops 2
    4  The Major     11,486       8    1       0         4          0  run when seconds 15 or runners 3
    5  Auntie Pru    10,424       8    0       0         4          0  run when clouds 6 and runners 1
    6  Mrs Nimbus     9,968       8    0       0         0          5  run carefully when clouds 7
    7  Nervous Nell   9,265       8    0       0         4          0  run when runners 1
    8  Dot            8,804       8    1      10         3          0  run when runners 2

    REPLAY: Match 7 of 8, with 0 lead changes

    Garden  Neighbour     Points  Washing
         1  Sly Sid         2289  shirt 396, sheet 609, sock 207, sock 210, pants 213, sheet 654
         2  Bald Derek      1404  sock 193, pants 196, shirt 400, sheet 615, sheet pool, sock pool
         3  Auntie Pru      1691  sheet 435, sock 149, sock 152, shirt 310, sheet 480, pants 165
         4  Nervous Nell    1161  sock 138, shirt 282, sheet 438, sock 150, pants 153, sheet pool
         5  The Major       1835  sock 156, sheet 480, shirt 330, pants 169, sock 172, sheet 528
         6  Mrs Nimbus      1342  sock 97, sheet 306, sheet 330, pants 116, shirt 326, sock 167
         7  Vi              1847  sock 139, sock 142, shirt 292, sheet 456, sheet 609, pants 209
         8  Dot             1757  sock 148, pants 151, shirt 310, sock 158, sheet 486, sheet 504

    INQUIRY: Mrs Nimbus started it, and 4 neighbours followed.

    FORM: Vi

    Match  Garden  Place  Points  Rain  Pool   Ran  Because     Saw
        1       5      2   1,809     0     0  12.0  seconds 12  -
        2       4      3   1,406     0     0   8.4  runners 2   Nervous Nell, Mrs Nimbus
        3       3     =2   1,783     0     0  12.0  seconds 12  -
        4       2      5   1,181     0     0   5.9  runners 2   Mrs Nimbus, Dot, Sly Sid
        5       1      2   1,763     0     0  12.0  seconds 12  -
        6       8      3   1,796     0     0  12.0  seconds 12  -
        7       7      2   1,847     0     0  12.0  seconds 12  -
        8       6      3   1,804     0     0  12.0  seconds 12  -

    Because                   Matches  Won  Points  Rain  Pool  Average
    runners 1 and seconds 12        0    0       0     0     0        -
    seconds 12                      6    0  10,802     0     0    1,800
    runners 2                       2    0   2,587     0     0    1,293
    seconds 12                      0    0       0     0     0        -
    never                           0    0       0     0     0        -
    all                             8    0  13,389     0     0    1,673

    """

  with_tool(() => { expect run_command(arguments) == CommandResult { stdout } })
}

test "someone who only ever bluffs never ran" with scenarios {
  arguments = "--seed 4 --storms 1 -e 'Rip: bluff when seconds 3, run when drops 14' -e 'Van: run when seconds 999' --follow Rip --watch 9"
  stdout = """
    THE BACK GARDEN LAUNDRY CUP, after 1 storm

    #  Neighbour     Points  Played  Won  Soaked  Splashes  Stampedes  Habit
    1  Mrs Nimbus    16,719       9    3       0         0          3  run carefully when clouds 7
    2  Bald Derek    14,600       9    1       0         5          0  run when drops 1
    3  Sly Sid       13,611       9    3       7         5          2  bluff when clouds 5, run when drops 2
    4  The Major     10,414       9    0       0         5          0  run when seconds 15 or runners 3
    5  Auntie Pru    10,365       9    1       0         5          0  run when clouds 6 and runners 1
    6  Nervous Nell   8,197       9    1       4         5          0  run when runners 1
    7  Dot            5,567       9    0      18         4          0  run when runners 2
    8  Rip                0       9    0      54         0          4  bluff when seconds 3, run when drops 14
    8  Van                0       9    0      54         0          0  run when seconds 999

    REPLAY: Match 9 of 9, with 1 lead change

    Garden  Neighbour     Points  Washing
         1  Sly Sid         1339  shirt 320, pants 164, sock 167, sheet 513, sock 175, sheet pool
         2  Auntie Pru       527  pants 37, sock 40, sheet 132, sock 48, sheet 156, shirt 114
         3  The Major        288  sock 43, shirt 92, sheet 153, sheet pool, sock pool, pants pool
         4  Mrs Nimbus      1707  shirt 262, pants 135, sock 139, sock 142, sheet 441, sheet 588
         5  Nervous Nell     474  sock 33, shirt 72, sheet 123, sheet 141, sock 51, pants 54
         6  Dot                0  sock rain, sock rain, sheet rain, sheet rain, shirt rain, pants rain
         7  Van                0  sheet rain, sock rain, sheet rain, pants rain, shirt rain, sock rain
         8  Bald Derek      1266  sheet 624, shirt 426, sock 216, sheet pool, pants pool, sock pool
         9  Rip                0  shirt rain, sock rain, sheet rain, sheet rain, sock rain, pants rain

    INQUIRY: Sly Sid started it with an empty basket, and 3 neighbours followed.

    FORM: Rip

    Match  Garden  Place  Points   Rain  Pool  Ran  Because  Saw
        1       8     =8       0  2,984     0    -  never    -
        2       7     =8       0  2,905     0    -  never    -
        3       6     =8       0  2,866     0    -  never    -
        4       5     =8       0  2,759     0    -  never    -
        5       4     =8       0  2,673     0    -  never    -
        6       3     =7       0  2,597     0    -  never    -
        7       2     =8       0  2,502     0    -  never    -
        8       1     =6       0  2,469     0    -  never    -
        9       9     =7       0  3,071     0    -  never    -

    Because   Matches  Won  Points    Rain  Pool  Average
    drops 14        0    0       0       0     0        -
    never           9    0       0  24,826     0        0
    all             9    0       0  24,826     0        0

    """

  with_tool(() => { expect run_command(arguments) == CommandResult { stdout } })
}

test "a match that there isn't can't be watched" with scenarios {
  which = each("15", "0", "-1", "99999999999999999999", "1.5", "last", "")
  expect_refusal(
    "--storms 2 --follow Dot --watch '{which}'",
    "can't watch '{which}': there are 14 matches, so choose a number from 1 to 14, best or worst",
  )
}

test "there's no best or worst match unless someone is followed" with scenarios {
  which = each("best", "worst")
  expect_refusal(
    "--storms 1 --watch {which}",
    "--watch {which} needs --follow, to say whose {which} match",
  )
}

test "the help shows how to follow and to watch" with scenarios {
  with_tool(() => {
    help = run_command("--help").stdout
    expect help.contains("--follow NAME") and help.contains("--watch WHICH")
  })
}

test "the help shows how to copy a neighbour" with scenarios {
  with_tool(() => { expect run_command("--help").stdout.contains("NAME runs") })
}

test "a stranger can't be copied" with scenarios {
  expect_refusal(
    "-e 'Gran: run when Derek runs'",
    "Gran can't copy 'Derek': nobody of that name lives on the terrace",
  )
}

test "nobody can copy themselves" with scenarios {
  expect_refusal(
    "-e 'Gran: bluff when GRAN runs, run when drops 1'",
    "Gran can't copy 'GRAN': nobody can copy themselves",
  )
}
