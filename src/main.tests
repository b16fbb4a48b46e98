import server/scenarios { CommandResult, run_command }

fn with_tool(scene: fn()) { scenarios.run(main, autostart: false, scene) }

test "the same seed gives the same season, and another seed another" with scenarios {
  with_tool(() => {
    first = run_command("--storms 1 --seed 5")
    expect first.exit_code == 0 and first.stdout.contains("after 1 storm\n")
    expect run_command("--storms 1 --seed 5") == first
    expect run_command("--storms 1 --seed -5").stdout != first.stdout
  })
}

test "a season has 12 storms, or as many as are asked for" with scenarios {
  (arguments, storms) = each(("", 12), ("--storms 13", 13))
  with_tool(() => {
    printed = run_command(arguments).stdout
    expect printed.contains("after {storms} storms\n")
      and printed.contains(" of {storms * 7}, with")
  })
}

test "an entrant joins the league, and plays by their own rule" with scenarios {
  with_tool(() => {
    lines = run_command("--storms 1 --enter 'Gran: run when seconds 999'").stdout.lines()
    row = lines.first_where(line => line.contains("Gran")) else ""
    expect row.words().list().join(" ") == "8 Gran 0 8 0 48 0 0 run when seconds 999"
  })
}

test "everyone who's entered plays" with scenarios {
  with_tool(() => {
    printed = run_command("--storms 1 -e 'Al: run when drops 3' -e 'Vi: run when clouds 8'").stdout
    expect printed.contains(" of 9, with") and printed.contains(" Al ") and printed.contains(" Vi ")
  })
}

test "a wrong command line is refused" with scenarios {
  with_tool(() => {
    expect run_command("--storms 0").exit_code == 2
    expect run_command("-e 'dot: run when drops 1'")
      == CommandResult { exit_code: 2, stderr: "laundry-cup: dot already lives on the terrace\n" }
    expect run_command("-e 'Gran: run when clouds 10'") == CommandResult {
      exit_code: 2,
      stderr: "laundry-cup: can't enter 'Gran: run when clouds 10': clouds get no darker than 9\n",
    }
  })
}

test "the highlight is saved where it's asked for" with scenarios {
  with_tool(() => {
    expect run_command("--storms 1").exit_code == 0
    expect run_command("--storms 1 -o again.svg").exit_code == 0
    svg = scenarios.read_file("laundry-cup.svg") else ""
    expect svg.starts_with("<svg xmlns=") and scenarios.read_file("again.svg") == svg
    expect run_command("--storms 1 -o nowhere/cup.svg") == CommandResult {
      exit_code: 1,
      stderr: "laundry-cup: can't save the highlight: \"nowhere/cup.svg\": no such file or folder\n",
    }
  })
}

test "a followed neighbour's form comes after the usual results" with scenarios {
  arguments =
    "--seed 1 --storms 2 -e 'Gran: run when clouds 7 and runners 1 or drops 1' --follow gran"
  stdout = """
    THE BACK GARDEN LAUNDRY CUP, after 2 storms

    #  Neighbour     Points  Played  Won  Soaked  Splashes  Stampedes  Habit
    1  The Major     25,879      16    1       0         7          4  run when seconds 15 or runners 3
    2  Gran          25,743      16    2       2         7          2  run when clouds 7 and runners 1 or drops 1
    3  Mrs Nimbus    25,090      16    1      23         0          1  run carefully when clouds 7
    4  Dot           23,694      16    2      12         6          0  run when runners 2
    5  Auntie Pru    23,564      16    2       7         7          0  run when clouds 6 and runners 1
    6  Bald Derek    23,286      16    5      17         7          0  run when drops 1
    7  Nervous Nell  22,086      16    1       6         7          0  run when runners 1
    8  Sly Sid       12,256      16    2      50         7          9  bluff when clouds 5, run when drops 2

    HIGHLIGHT: Match 7 of 16, with 3 lead changes

    Garden  Neighbour     Points  Washing
         1  Dot                0  pants rain, shirt rain, sheet rain, sock rain, sock rain, sheet rain
         2  Nervous Nell       0  pants rain, shirt rain, sock rain, sock rain, sheet rain, sheet rain
         3  Sly Sid          402  sheet rain, sheet rain, shirt 402, sock pool, sock pool, pants pool
         4  Auntie Pru      2257  sock 194, sheet 594, pants 203, shirt 414, sheet 636, sock 216
         5  Bald Derek      2226  sheet 579, pants 198, sock 201, sheet 615, shirt 420, sock 213
         6  The Major       1352  sheet 492, shirt 338, sheet 522, pants pool, sock pool, sock pool
         7  Mrs Nimbus      1549  sheet 558, pants 192, sock 196, sheet 603, sock rain, shirt rain
         8  Gran            1679  pants 202, sock 205, sheet 627, sock 213, shirt 432, sheet pool

    INQUIRY: The Major started it, and 3 neighbours followed.

    FORM: Gran

    Match  Garden  Place  Points  Rain  Pool   Ran  Because                 Saw
        1       6      7   1,432     0   576  16.0  clouds 7 and runners 1  Mrs Nimbus
        2       5      1   2,160     0     0  17.4  clouds 7 and runners 1  The Major, Mrs Nimbus, Nervous Nell
        3       4      1   2,147     0     0  16.8  clouds 7 and runners 1  Dot, Nervous Nell
        4       3      7     584     0   255   5.4  drops 1                 -
        5       2      8     930     0     0   5.8  drops 1                 -
        6       1      2   2,038     0     0  15.9  drops 1                 -
        7       8      3   1,679     0   663  18.8  clouds 7 and runners 1  Mrs Nimbus
        8       7      6   1,505     0   600  16.8  clouds 7 and runners 1  Mrs Nimbus
        9       8      2   2,267     0     0  18.1  clouds 7 and runners 1  Dot
       10       7      2   2,168     0     0  17.1  clouds 7 and runners 1  Dot, Mrs Nimbus
       11       6      7   1,122     0   995  16.4  clouds 7 and runners 1  Mrs Nimbus, The Major
       12       5      5   1,231     0   748  15.5  clouds 7 and runners 1  Mrs Nimbus
       13       4      3   2,016     0     0  15.8  clouds 7 and runners 1  The Major
       14       3      3   2,025     0     0  16.2  clouds 7 and runners 1  Mrs Nimbus
       15       2      7   1,050     0   649  13.1  clouds 7 and runners 1  Mrs Nimbus
       16       1      5   1,389   773     0  16.9  clouds 7 and runners 1  The Major

    Because                 Matches  Won  Points  Rain   Pool  Average
    clouds 7 and runners 1       13    2  22,191   773  4,231    1,707
    drops 1                       3    0   3,552     0    255    1,184
    never                         0    0       0     0      0        -
    all                          16    2  25,743   773  4,486    1,608

    """

  with_tool(() => { expect run_command(arguments) == CommandResult { stdout } })
}

// Checks that the command is refused, and that it prints and saves nothing else.
fn expect_refusal(arguments: Str, reason: Str) {
  with_tool(() => {
    expect run_command(arguments)
      == CommandResult { exit_code: 2, stderr: "laundry-cup: {reason}\n" }
    expect scenarios.read_file("laundry-cup.svg") is none
  })
}

test "a stranger can't be followed" with scenarios {
  expect_refusal(
    "--storms 1 --follow Gran",
    "can't follow 'Gran': nobody of that name lives on the terrace",
  )
}

test "the chosen match is printed in place of the highlight" with scenarios {
  arguments = "--seed 1 --storms 1 --watch 1"
  stdout = """
    THE BACK GARDEN LAUNDRY CUP, after 1 storm

    #  Neighbour     Points  Played  Won  Soaked  Splashes  Stampedes  Habit
    1  Auntie Pru    12,150       7    1       0         3          0  run when clouds 6 and runners 1
    2  The Major     11,791       7    1       0         3          3  run when seconds 15 or runners 3
    3  Bald Derek    10,904       7    1       1         3          1  run when drops 1
    4  Mrs Nimbus    10,189       7    0      11         0          2  run carefully when clouds 7
    5  Nervous Nell   9,405       7    1       2         3          0  run when runners 1
    6  Sly Sid        8,451       7    1      11         3          1  bluff when clouds 5, run when drops 2
    7  Dot            8,198       7    2       9         3          0  run when runners 2

    REPLAY: Match 1 of 7, with 0 lead changes

    Garden  Neighbour     Points  Washing
         1  Bald Derek      2038  pants 174, shirt 356, sheet 549, sock 187, sock 190, sheet 582
         2  The Major       1942  pants 165, shirt 338, sock 172, sock 175, sheet 537, sheet 555
         3  Auntie Pru      1472  sheet 537, sheet 555, shirt 380, sock pool, sock pool, pants pool
         4  Mrs Nimbus      1225  sock 167, sheet 516, pants 178, shirt 364, sheet rain, sock rain
         5  Sly Sid         2347  sheet 612, pants 209, sock 212, sheet 648, shirt 442, sock 224
         6  Dot             1256  sheet 456, shirt 314, sheet 486, pants pool, sock pool, sock pool
         7  Nervous Nell    1217  sheet 438, pants 151, sock 154, sheet 474, sock pool, shirt pool

    INQUIRY: Sly Sid started it with an empty basket, and 2 neighbours followed.

    """

  with_tool(() => { expect run_command(arguments) == CommandResult { stdout } })
}

test "the worst match is the one in which most was lost" with scenarios {
  arguments = "--seed 20 --storms 1 --follow 'sly  sid' --watch worst"
  stdout = """
    THE BACK GARDEN LAUNDRY CUP, after 1 storm

    #  Neighbour     Points  Played  Won  Soaked  Splashes  Stampedes  Habit
    1  The Major      7,505       7    4      11         3          0  run when seconds 15 or runners 3
    2  Mrs Nimbus     7,192       7    2      16         0          5  run carefully when clouds 7
    3  Nervous Nell   2,783       7    0      22         3          0  run when runners 1
    4  Bald Derek     2,691       7    1      28         3          0  run when drops 1
    5  Auntie Pru     2,626       7    0      22         3          0  run when clouds 6 and runners 1
    6  Dot              853       7    0      30         3          0  run when runners 2
    7  Sly Sid            0       7    0      34         3          2  bluff when clouds 5, run when drops 2

    REPLAY: Match 2 of 7, with 1 lead change

    Garden  Neighbour     Points  Washing
         1  Nervous Nell       0  pants rain, sock rain, sheet rain, shirt rain, sheet pool, sock pool
         2  The Major          0  sheet rain, shirt rain, sheet rain, pants pool, sock pool, sock pool
         3  Mrs Nimbus       794  sock 126, shirt 260, sheet 408, sheet rain, sock rain, pants rain
         4  Bald Derek      1488  pants rain, sheet 537, sock 183, shirt rain, sock 189, sheet 579
         5  Dot                0  sheet rain, pants rain, sock rain, sock rain, shirt rain, sheet rain
         6  Sly Sid            0  sock rain, sheet rain, sheet rain, shirt rain, pants rain, sock rain
         7  Auntie Pru         0  sheet rain, sheet rain, shirt rain, sock rain, pants rain, sock rain

    INQUIRY: Mrs Nimbus started it, and 2 neighbours followed.

    FORM: Sly Sid

    Match  Garden  Place  Points   Rain  Pool   Ran  Because  Saw
        1       7     =3       0  2,312     0  18.8  drops 2  -
        2       6     =3       0  2,314     0  18.8  drops 2  -
        3       5     =2       0  2,221     0  17.8  drops 2  -
        4       4     =5       0  2,122     0  16.6  drops 2  -
        5       3     =4       0  2,111     0  16.7  drops 2  -
        6       2      7       0  1,531   367  14.9  drops 2  -
        7       1     =5       0  1,759   187  15.1  drops 2  -

    Because  Matches  Won  Points    Rain  Pool  Average
    drops 2        7    0       0  14,370   554        0
    never          0    0       0       0     0        -
    all            7    0       0  14,370   554        0

    """

  with_tool(() => { expect run_command(arguments) == CommandResult { stdout } })
}

test "a repeated part's matches go to its first row, and the best match is by place"
    with scenarios {
  arguments = "--seed 3 --storms 1 -e 'Vi: run carefully when runners 1 and seconds 12 or seconds 12 or runners 2 or seconds 12' --follow Vi --watch best"
  stdout = """
    THE BACK GARDEN LAUNDRY CUP, after 1 storm

    #  Neighbour     Points  Played  Won  Soaked  Splashes  Stampedes  Habit
    1  Bald Derek    14,091       8    2       0         4          1  run when drops 1
    2  Vi            13,389       8    0       0         0          0  run carefully when runners 1 and seconds 12 or seconds 12 or runners 2 or seconds 12
    3  Sly Sid       13,245       8    4       9         4          2  bluff when clouds 5, run when drops 2
    4  The Major     11,486       8    1       0         4          0  run when seconds 15 or runners 3
    5  Auntie Pru    10,424       8    0       0         4          0  run when clouds 6 and runners 1
    6  Mrs Nimbus     9,968       8    0       0         0          5  run carefully when clouds 7
    7  Nervous Nell   9,265       8    0       0         4          0  run when runners 1
    8  Dot            8,804       8    1      10         3          0  run when runners 2

    REPLAY: Match 7 of 8, with 0 lead changes

    Garden  Neighbour     Points  Washing
         1  Sly Sid         2289  shirt 396, sheet 609, sock 207, sock 210, pants 213, sheet 654
         2  Bald Derek      1404  sock 193, pants 196, shirt 400, sheet 615, sheet pool, sock pool
         3  Auntie Pru      1691  sheet 435, sock 149, sock 152, shirt 310, sheet 480, pants 165
         4  Nervous Nell    1161  sock 138, shirt 282, sheet 438, sock 150, pants 153, sheet pool
         5  The Major       1835  sock 156, sheet 480, shirt 330, pants 169, sock 172, sheet 528
         6  Mrs Nimbus      1342  sock 97, sheet 306, sheet 330, pants 116, shirt 326, sock 167
         7  Vi              1847  sock 139, sock 142, shirt 292, sheet 456, sheet 609, pants 209
         8  Dot             1757  sock 148, pants 151, shirt 310, sock 158, sheet 486, sheet 504

    INQUIRY: Mrs Nimbus started it, and 4 neighbours followed.

    FORM: Vi

    Match  Garden  Place  Points  Rain  Pool   Ran  Because     Saw
        1       5      2   1,809     0     0  12.0  seconds 12  -
        2       4      3   1,406     0     0   8.4  runners 2   Nervous Nell, Mrs Nimbus
        3       3     =2   1,783     0     0  12.0  seconds 12  -
        4       2      5   1,181     0     0   5.9  runners 2   Mrs Nimbus, Dot, Sly Sid
        5       1      2   1,763     0     0  12.0  seconds 12  -
        6       8      3   1,796     0     0  12.0  seconds 12  -
        7       7      2   1,847     0     0  12.0  seconds 12  -
        8       6      3   1,804     0     0  12.0  seconds 12  -

    Because                   Matches  Won  Points  Rain  Pool  Average
    runners 1 and seconds 12        0    0       0     0     0        -
    seconds 12                      6    0  10,802     0     0    1,800
    runners 2                       2    0   2,587     0     0    1,293
    seconds 12                      0    0       0     0     0        -
    never                           0    0       0     0     0        -
    all                             8    0  13,389     0     0    1,673

    """

  with_tool(() => { expect run_command(arguments) == CommandResult { stdout } })
}

test "someone who only ever bluffs never ran" with scenarios {
  arguments = "--seed 4 --storms 1 -e 'Rip: bluff when seconds 3, run when drops 14' -e 'Van: run when seconds 999' --follow Rip --watch 9"
  stdout = """
    THE BACK GARDEN LAUNDRY CUP, after 1 storm

    #  Neighbour     Points  Played  Won  Soaked  Splashes  Stampedes  Habit
    1  Mrs Nimbus    16,719       9    3       0         0          3  run carefully when clouds 7
    2  Bald Derek    14,600       9    1       0         5          0  run when drops 1
    3  Sly Sid       13,611       9    3       7         5          2  bluff when clouds 5, run when drops 2
    4  The Major     10,414       9    0       0         5          0  run when seconds 15 or runners 3
    5  Auntie Pru    10,365       9    1       0         5          0  run when clouds 6 and runners 1
    6  Nervous Nell   8,197       9    1       4         5          0  run when runners 1
    7  Dot            5,567       9    0      18         4          0  run when runners 2
    8  Rip                0       9    0      54         0          4  bluff when seconds 3, run when drops 14
    8  Van                0       9    0      54         0          0  run when seconds 999

    REPLAY: Match 9 of 9, with 1 lead change

    Garden  Neighbour     Points  Washing
         1  Sly Sid         1339  shirt 320, pants 164, sock 167, sheet 513, sock 175, sheet pool
         2  Auntie Pru       527  pants 37, sock 40, sheet 132, sock 48, sheet 156, shirt 114
         3  The Major        288  sock 43, shirt 92, sheet 153, sheet pool, sock pool, pants pool
         4  Mrs Nimbus      1707  shirt 262, pants 135, sock 139, sock 142, sheet 441, sheet 588
         5  Nervous Nell     474  sock 33, shirt 72, sheet 123, sheet 141, sock 51, pants 54
         6  Dot                0  sock rain, sock rain, sheet rain, sheet rain, shirt rain, pants rain
         7  Van                0  sheet rain, sock rain, sheet rain, pants rain, shirt rain, sock rain
         8  Bald Derek      1266  sheet 624, shirt 426, sock 216, sheet pool, pants pool, sock pool
         9  Rip                0  shirt rain, sock rain, sheet rain, sheet rain, sock rain, pants rain

    INQUIRY: Sly Sid started it with an empty basket, and 3 neighbours followed.

    FORM: Rip

    Match  Garden  Place  Points   Rain  Pool  Ran  Because  Saw
        1       8     =8       0  2,984     0    -  never    -
        2       7     =8       0  2,905     0    -  never    -
        3       6     =8       0  2,866     0    -  never    -
        4       5     =8       0  2,759     0    -  never    -
        5       4     =8       0  2,673     0    -  never    -
        6       3     =7       0  2,597     0    -  never    -
        7       2     =8       0  2,502     0    -  never    -
        8       1     =6       0  2,469     0    -  never    -
        9       9     =7       0  3,071     0    -  never    -

    Because   Matches  Won  Points    Rain  Pool  Average
    drops 14        0    0       0       0     0        -
    never           9    0       0  24,826     0        0
    all             9    0       0  24,826     0        0

    """

  with_tool(() => { expect run_command(arguments) == CommandResult { stdout } })
}

test "a match that there isn't can't be watched" with scenarios {
  which = each("15", "0", "-1", "99999999999999999999", "1.5", "last", "")
  expect_refusal(
    "--storms 2 --follow Dot --watch '{which}'",
    "can't watch '{which}': there are 14 matches, so choose a number from 1 to 14, best or worst",
  )
}

test "there's no best or worst match unless someone is followed" with scenarios {
  which = each("best", "worst")
  expect_refusal(
    "--storms 1 --watch {which}",
    "--watch {which} needs --follow, to say whose {which} match",
  )
}

test "the help shows how to follow and to watch" with scenarios {
  with_tool(() => {
    help = run_command("--help").stdout
    expect help.contains("--follow NAME") and help.contains("--watch WHICH")
  })
}

test "the help shows how to copy a neighbour" with scenarios {
  with_tool(() => { expect run_command("--help").stdout.contains("NAME runs") })
}

test "a stranger can't be copied" with scenarios {
  expect_refusal(
    "-e 'Gran: run when Derek runs'",
    "Gran can't copy 'Derek': nobody of that name lives on the terrace",
  )
}

test "nobody can copy themselves" with scenarios {
  expect_refusal(
    "-e 'Gran: bluff when GRAN runs, run when drops 1'",
    "Gran can't copy 'GRAN': nobody can copy themselves",
  )
}

test "someone who copies Bald Derek runs when they see him go" with scenarios {
  arguments =
    "--seed 51 --storms 1 -e 'Gran: run when Bald Derek runs or drops 1' --follow Gran --watch 6"
  stdout = """
    THE BACK GARDEN LAUNDRY CUP, after 1 storm

    #  Neighbour     Points  Played  Won  Soaked  Splashes  Stampedes  Habit
    1  Sly Sid       14,504       8    3       0         1          3  bluff when clouds 5, run when drops 2
    2  Bald Derek    13,740       8    5       0         1          0  run when drops 1
    3  Gran          13,453       8    0       0         1          0  run when Bald Derek runs or drops 1
    4  The Major      8,086       8    0       2         1          0  run when seconds 15 or runners 3
    5  Dot            8,002       8    0       2         1          0  run when runners 2
    6  Mrs Nimbus     7,098       8    0       0         0          5  run carefully when clouds 7
    7  Auntie Pru     6,327       8    0       0         1          0  run when clouds 6 and runners 1
    8  Nervous Nell   5,622       8    0       0         1          0  run when runners 1

    REPLAY: Match 6 of 8, with 0 lead changes

    Garden  Neighbour     Points  Washing
         1  Bald Derek      1515  sock 126, pants 129, sock 132, sheet 408, shirt 282, sheet 438
         2  Mrs Nimbus       672  pants 36, sock 40, sheet 135, sock 50, shirt 108, sheet 303
         3  Nervous Nell     761  sheet 180, sock 64, pants 67, sock 70, sheet 222, shirt 158
         4  The Major        873  sock 68, shirt 142, pants 75, sheet 240, sheet 258, sock 90
         5  Dot              885  sock 68, sock 71, pants 74, sheet 237, shirt 168, sheet 267
         6  Sly Sid         2010  sock 171, pants 174, sock 177, shirt 360, sheet 555, sheet 573
         7  Auntie Pru       843  sock 66, shirt 138, sock 72, sheet 228, pants 81, sheet 258
         8  Gran             979  sock 133, sock 136, shirt 278, sheet 432, sheet pool, pants pool

    INQUIRY: Sly Sid started it with an empty basket, and 4 neighbours followed.

    FORM: Gran

    Match  Garden  Place  Points  Rain  Pool   Ran  Because          Saw
        1       5      2   1,908     0     0  14.5  drops 1          -
        2       4      2   1,830     0     0  13.9  drops 1          -
        3       3      2   1,762     0     0  13.7  drops 1          -
        4       2      2   1,583     0     0  11.9  drops 1          -
        5       1      3   1,515     0     0  11.2  drops 1          -
        6       8      3     979     0   605  11.8  Bald Derek runs  Bald Derek
        7       7      2   1,965     0     0  15.3  drops 1          -
        8       6      2   1,911     0     0  14.7  drops 1          -

    Because          Matches  Won  Points  Rain  Pool  Average
    Bald Derek runs        1    0     979     0   605      979
    drops 1                7    0  12,474     0     0    1,782
    never                  0    0       0     0     0        -
    all                    8    0  13,453     0   605    1,681

    """

  with_tool(() => { expect run_command(arguments) == CommandResult { stdout } })
}

test "a copied name is spelled as the league has it, and a bluff counts" with scenarios {
  arguments = "--seed 128 --storms 1 -e 'Gran: run carefully when sly  SID runs or clouds 5' --follow Gran --watch 8"
  stdout = """
    THE BACK GARDEN LAUNDRY CUP, after 1 storm

    #  Neighbour     Points  Played  Won  Soaked  Splashes  Stampedes  Habit
    1  Bald Derek    18,624       8    4       0         2          0  run when drops 1
    2  Sly Sid       17,278       8    3       7         2          2  bluff when clouds 5, run when drops 2
    3  Mrs Nimbus     8,726       8    0       0         0          1  run carefully when clouds 7
    4  The Major      8,550       8    1       0         2          0  run when seconds 15 or runners 3
    5  Gran           8,165       8    0       0         0          5  run carefully when Sly Sid runs or clouds 5
    6  Auntie Pru     8,007       8    0       0         2          0  run when clouds 6 and runners 1
    7  Dot            6,970       8    0       0         2          0  run when runners 2
    8  Nervous Nell   6,808       8    0       0         2          0  run when runners 1

    REPLAY: Match 8 of 8, with 0 lead changes

    Garden  Neighbour     Points  Washing
         1  Sly Sid          430  pants 209, sheet rain, sock rain, sock 221, sheet pool, shirt pool
         2  The Major       1033  pants 83, sheet 264, sock 92, shirt 190, sock 98, sheet 306
         3  Mrs Nimbus       997  shirt 118, sheet 195, sock 70, sheet 360, sock 125, pants 129
         4  Auntie Pru       396  shirt 124, sock 65, sheet 207, sheet pool, sock pool, pants pool
         5  Nervous Nell     844  sock 65, pants 68, sock 71, shirt 148, sheet 237, sheet 255
         6  Bald Derek      2720  sock 237, shirt 480, sheet 735, sheet 753, pants 256, sock 259
         7  Dot              963  pants 76, shirt 160, sock 83, sock 86, sheet 270, sheet 288
         8  Gran             764  sock 45, sheet 150, shirt 112, sock 60, pants 64, sheet 333

    INQUIRY: Sly Sid started it with an empty basket, and 5 neighbours followed.

    FORM: Gran

    Match  Garden  Place  Points  Rain  Pool  Ran  Because       Saw
        1       7      3   1,246     0     0  7.0  clouds 5      -
        2       6      6   1,239     0     0  6.3  clouds 5      -
        3       5      6   1,124     0     0  5.6  clouds 5      -
        4       4      6   1,071     0     0  4.8  clouds 5      -
        5       3      6     997     0     0  4.0  clouds 5      -
        6       2      6     859     0     0  3.3  clouds 5      -
        7       1      6     865     0     0  2.6  clouds 5      -
        8       8      6     764     0     0  2.7  Sly Sid runs  Sly Sid

    Because       Matches  Won  Points  Rain  Pool  Average
    Sly Sid runs        1    0     764     0     0      764
    clouds 5            7    0   7,401     0     0    1,057
    never               0    0       0     0     0        -
    all                 8    0   8,165     0     0    1,020

    """

  with_tool(() => { expect run_command(arguments) == CommandResult { stdout } })
}

test "an entrant can copy one who's entered later" with scenarios {
  arguments = "--seed 79 --storms 1 -e 'Vi: run when Len runs and clouds 6 or clouds 9' -e 'Len: run when clouds 9' --follow Vi --watch 9"
  stdout = """
    THE BACK GARDEN LAUNDRY CUP, after 1 storm

    #  Neighbour     Points  Played  Won  Soaked  Splashes  Stampedes  Habit
    1  The Major     13,507       9    1       0         4          0  run when seconds 15 or runners 3
    2  Dot           13,270       9    3       0         4          0  run when runners 2
    3  Bald Derek    12,974       9    1       2         4          0  run when drops 1
    4  Len           12,431       9    1       0         4          0  run when clouds 9
    5  Vi            12,371       9    0       0         4          0  run when Len runs and clouds 6 or clouds 9
    6  Sly Sid       11,901       9    3       9         4          8  bluff when clouds 5, run when drops 2
    7  Mrs Nimbus     9,407       9    0       0         0          1  run carefully when clouds 7
    8  Nervous Nell   7,306       9    0       0         4          0  run when runners 1
    9  Auntie Pru     6,222       9    0       0         4          0  run when clouds 6 and runners 1

    REPLAY: Match 9 of 9, with 1 lead change

    Garden  Neighbour     Points  Washing
         1  Len             1374  pants 114, sock 117, shirt 240, sheet 375, sheet 393, sock 135
         2  Bald Derek      1825  pants 155, sock 158, sheet 486, shirt 334, sheet 516, sock 176
         3  Nervous Nell     637  sock 85, shirt 176, sock 91, sheet 285, sheet pool, pants pool
         4  Sly Sid         2010  sheet 519, pants 178, shirt 364, sock 185, sock 188, sheet 576
         5  Auntie Pru       823  sock 64, sheet 204, shirt 146, pants 77, sheet 246, sock 86
         6  Mrs Nimbus      1038  sheet 216, sheet 240, sock 85, sock 88, shirt 270, pants 139
         7  The Major       1203  pants 165, shirt 338, sheet 522, sock 178, sheet pool, sock pool
         8  Dot             1300  sock 179, sheet 549, pants 188, shirt 384, sheet pool, sock pool
         9  Vi              1039  shirt 336, pants 172, sheet 531, sheet pool, sock pool, sock pool

    INQUIRY: Sly Sid started it with an empty basket, and 2 neighbours followed.

    FORM: Vi

    Match  Garden  Place  Points  Rain  Pool   Ran  Because                Saw
        1       8      4   1,251     0   764  15.7  clouds 9               -
        2       7      6   1,189     0   724  14.8  clouds 9               -
        3       6      4   1,765     0     0  13.9  clouds 9               -
        4       5      3   1,725     0     0  13.2  clouds 9               -
        5       4      4   1,614     0     0  12.4  clouds 9               -
        6       3      6     952     0   589  11.5  clouds 9               -
        7       2      5   1,462     0     0  10.7  clouds 9               -
        8       1      3   1,374     0     0   9.9  clouds 9               -
        9       9      6   1,039     0   926  15.4  Len runs and clouds 6  Len

    Because                Matches  Won  Points  Rain   Pool  Average
    Len runs and clouds 6        1    0   1,039     0    926    1,039
    clouds 9                     8    0  11,332     0  2,077    1,416
    never                        0    0       0     0      0        -
    all                          9    0  12,371     0  3,003    1,374

    """

  with_tool(() => { expect run_command(arguments) == CommandResult { stdout } })
}

test "a bluff can copy a neighbour" with scenarios {
  arguments = "--seed 3 --storms 1 -e 'Len: bluff when Mrs Nimbus runs, run when clouds 7' --follow Len --watch 4"
  stdout = """
    THE BACK GARDEN LAUNDRY CUP, after 1 storm

    #  Neighbour     Points  Played  Won  Soaked  Splashes  Stampedes  Habit
    1  Bald Derek    14,091       8    3       0         4          0  run when drops 1
    2  Sly Sid       13,245       8    4       9         4          2  bluff when clouds 5, run when drops 2
    3  Auntie Pru    10,424       8    0       0         4          0  run when clouds 6 and runners 1
    4  The Major     10,387       8    1       0         4          1  run when seconds 15 or runners 3
    5  Mrs Nimbus     9,968       8    0       0         0          5  run carefully when clouds 7
    6  Nervous Nell   9,225       8    0       0         4          0  run when runners 1
    7  Dot            8,250       8    0       4         4          0  run when runners 2
    8  Len            6,835       8    0       0         4          0  bluff when Mrs Nimbus runs, run when clouds 7

    REPLAY: Match 4 of 8, with 1 lead change

    Garden  Neighbour     Points  Washing
         1  Mrs Nimbus       960  shirt 128, sheet 210, sock 75, sock 78, pants 82, sheet 387
         2  Len              536  sock 69, pants 72, shirt 152, sheet 243, sheet pool, sock pool
         3  Dot              723  sheet 171, sock 61, sock 64, shirt 134, sheet 216, pants 77
         4  Sly Sid         1745  sock 211, shirt 428, sheet 657, sock 223, pants 226, sheet pool
         5  Bald Derek       625  sock 46, sheet 150, shirt 110, pants 59, sock 62, sheet 198
         6  Auntie Pru      1425  sock 171, sheet 525, sheet 543, pants 186, shirt pool, sock pool
         7  Nervous Nell    1245  sock 171, sock 174, shirt 354, sheet 546, sheet pool, pants pool
         8  The Major       1933  sock 164, pants 167, shirt 342, sock 174, sheet 534, sheet 552

    INQUIRY: The Major started it, and 2 neighbours followed.

    FORM: Len

    Match  Garden  Place  Points  Rain  Pool  Ran  Because   Saw
        1       5      5   1,087     0     0  7.2  clouds 7  -
        2       4      6     705     0   303  6.6  clouds 7  -
        3       3      6     899     0     0  6.0  clouds 7  -
        4       2      8     536     0   352  5.4  clouds 7  -
        5       1      8     782     0     0  4.7  clouds 7  -
        6       8      6   1,284     0     0  9.1  clouds 7  -
        7       7      8     741     0   469  8.4  clouds 7  -
        8       6      7     801     0   339  7.8  clouds 7  -

    Because   Matches  Won  Points  Rain   Pool  Average
    clouds 7        8    0   6,835     0  1,463      854
    never           0    0       0     0      0        -
    all             8    0   6,835     0  1,463      854

    """

  with_tool(() => { expect run_command(arguments) == CommandResult { stdout } })
}

test "two entrants can wait for each other, and both get soaked" with scenarios {
  arguments =
    "--seed 1 --storms 1 -e 'Vi: run when Len runs' -e 'Len: run when Vi runs' --follow Vi"
  stdout = """
    THE BACK GARDEN LAUNDRY CUP, after 1 storm

    #  Neighbour     Points  Played  Won  Soaked  Splashes  Stampedes  Habit
    1  Bald Derek    15,316       9    2       1         4          1  run when drops 1
    2  The Major     15,113       9    0       0         4          2  run when seconds 15 or runners 3
    3  Nervous Nell  14,464       9    1       0         4          0  run when runners 1
    4  Mrs Nimbus    13,049       9    0      14         0          4  run carefully when clouds 7
    5  Auntie Pru    12,607       9    3       9         4          0  run when clouds 6 and runners 1
    6  Sly Sid       11,611       9    3      14         4          2  bluff when clouds 5, run when drops 2
    7  Dot            6,217       9    0      29         3          0  run when runners 2
    8  Vi                 0       9    0      54         0          0  run when Len runs
    8  Len                0       9    0      54         0          0  run when Vi runs

    HIGHLIGHT: Match 1 of 9, with 2 lead changes

    Garden  Neighbour     Points  Washing
         1  Auntie Pru         0  pants rain, shirt rain, sheet rain, sock rain, sock rain, sheet rain
         2  Vi                 0  pants rain, shirt rain, sock rain, sock rain, sheet rain, sheet rain
         3  Dot                0  sheet rain, sheet rain, shirt rain, sock pool, sock pool, pants pool
         4  Bald Derek      2312  sock 199, sheet 609, pants 208, shirt 424, sheet 651, sock 221
         5  Len                0  sheet rain, pants rain, sock rain, sheet rain, shirt rain, sock rain
         6  Mrs Nimbus      1944  sheet 531, shirt 366, sheet 567, pants 238, sock 242, sock rain
         7  Nervous Nell    1489  sheet 540, pants 185, sock 188, sheet 576, sock pool, shirt pool
         8  Sly Sid          465  pants 231, sock 234, sheet rain, sock rain, shirt rain, sheet pool
         9  The Major       1947  sock 166, sheet 510, sock 174, pants 177, sheet 546, shirt 374

    INQUIRY: Mrs Nimbus started it, and 3 neighbours followed.

    FORM: Vi

    Match  Garden  Place  Points   Rain  Pool  Ran  Because  Saw
        1       2     =6       0  2,628     0    -  never    -
        2       1     =8       0  2,505     0    -  never    -
        3       9     =6       0  3,121     0    -  never    -
        4       8     =7       0  3,029     0    -  never    -
        5       7     =7       0  2,944     0    -  never    -
        6       6     =8       0  2,899     0    -  never    -
        7       5     =8       0  2,843     0    -  never    -
        8       4     =7       0  2,743     0    -  never    -
        9       3     =8       0  2,650     0    -  never    -

    Because   Matches  Won  Points    Rain  Pool  Average
    Len runs        0    0       0       0     0        -
    never           9    0       0  25,362     0        0
    all             9    0       0  25,362     0        0

    """

  with_tool(() => { expect run_command(arguments) == CommandResult { stdout } })
}

test "the inquiry doesn't blame someone whom a copier didn't need" with scenarios {
  rule = each("Bald Derek runs", "Bald Derek runs and runners 1")
  with_tool(() => {
    lines = run_command("-e 'Gran: run when {rule}' --follow Gran --watch 81").stdout.lines()
    expect lines.has("INQUIRY: Bald Derek started it, and 2 neighbours followed.")
    row = lines.first_where(line => line.trim().starts_with("81 ")) else ""
    expect row.ends_with("{rule}  Bald Derek")
  })
}

test "a named neighbour who meets the count is the only one followed" with scenarios {
  arguments =
    "--seed 2 --storms 1 -e 'Gran: run when Bald Derek runs and runners 1' --follow Gran --watch 4"
  stdout = """
    THE BACK GARDEN LAUNDRY CUP, after 1 storm

    #  Neighbour     Points  Played  Won  Soaked  Splashes  Stampedes  Habit
    1  Mrs Nimbus    11,106       8    3       0         0          4  run carefully when clouds 7
    2  Auntie Pru     7,996       8    1       0         6          0  run when clouds 6 and runners 1
    3  Nervous Nell   6,179       8    2      13         6          0  run when runners 1
    4  The Major      5,894       8    1      16         6          2  run when seconds 15 or runners 3
    5  Dot            3,542       8    1      21         6          0  run when runners 2
    6  Bald Derek     1,574       8    0      31         6          1  run when drops 1
    7  Gran           1,073       8    0      32         6          0  run when Bald Derek runs and runners 1
    8  Sly Sid            0       8    0      35         6          1  bluff when clouds 5, run when drops 2

    REPLAY: Match 4 of 8, with 1 lead change

    Garden  Neighbour     Points  Washing
         1  Dot                0  shirt rain, pants rain, sock rain, sock rain, sheet rain, sheet pool
         2  Gran               0  sock rain, sock rain, shirt rain, sheet rain, sheet rain, pants rain
         3  Nervous Nell       0  pants rain, shirt rain, sheet rain, sock rain, sheet pool, sock pool
         4  The Major          0  sheet rain, sheet rain, pants rain, shirt pool, sock pool, sock pool
         5  Bald Derek         0  sock rain, sheet rain, pants rain, sock rain, sheet pool, shirt pool
         6  Sly Sid            0  sock rain, sheet rain, shirt rain, sock rain, pants rain, sheet rain
         7  Auntie Pru       731  pants 116, sheet 363, shirt 252, sheet pool, sock pool, sock pool
         8  Mrs Nimbus      1687  shirt 252, sock 130, sock 133, sheet 414, sheet 564, pants 194

    INQUIRY: Bald Derek started it, and 2 neighbours followed.

    FORM: Gran

    Match  Garden  Place  Points   Rain  Pool   Ran  Because                        Saw
        1       5     =5       0  2,386     0  19.4  Bald Derek runs and runners 1  Bald Derek
        2       4     =5       0  2,330     0  19.4  Bald Derek runs and runners 1  Bald Derek
        3       3     =6       0  2,252     0  19.4  Bald Derek runs and runners 1  Bald Derek
        4       2     =3       0  2,210     0  18.7  Bald Derek runs and runners 1  Bald Derek
        5       1     =5       0  2,156     0  17.6  Bald Derek runs and runners 1  Bald Derek
        6       8     =4       0  1,523   917  19.7  Bald Derek runs and runners 1  Bald Derek
        7       7      3   1,073      0   951  15.9  Bald Derek runs and runners 1  Bald Derek
        8       6     =6       0  2,543     0  21.0  Bald Derek runs and runners 1  Bald Derek

    Because                        Matches  Won  Points    Rain   Pool  Average
    Bald Derek runs and runners 1        8    0   1,073  15,400  1,868      134
    never                                0    0       0       0      0        -
    all                                  8    0   1,073  15,400  1,868      134

    """

  with_tool(() => { expect run_command(arguments) == CommandResult { stdout } })
}

test "two named neighbours meet a count of two" with scenarios {
  arguments = "--seed 4 --storms 1 -e 'Gran: run when runners 2 and Sly Sid runs and Nervous Nell runs or clouds 9' --follow Gran --watch 1"
  stdout = """
    THE BACK GARDEN LAUNDRY CUP, after 1 storm

    #  Neighbour     Points  Played  Won  Soaked  Splashes  Stampedes  Habit
    1  Mrs Nimbus    14,471       8    3       0         0          2  run carefully when clouds 7
    2  Bald Derek    12,058       8    0       0         5          0  run when drops 1
    3  Gran          11,863       8    2       0         5          0  run when runners 2 and Sly Sid runs and Nervous Nell runs or clouds 9
    4  Sly Sid       10,915       8    2       7         5          6  bluff when clouds 5, run when drops 2
    5  The Major     10,294       8    0       0         5          0  run when seconds 15 or runners 3
    6  Dot            7,781       8    1       8         4          0  run when runners 2
    7  Nervous Nell   6,394       8    0       3         5          0  run when runners 1
    8  Auntie Pru     4,825       8    0       6         5          0  run when clouds 6 and runners 1

    REPLAY: Match 1 of 8, with 1 lead change

    Garden  Neighbour     Points  Washing
         1  Nervous Nell    1011  shirt 238, pants 123, sock 126, sheet 390, sock 134, sheet pool
         2  Mrs Nimbus      1637  pants 115, sock 119, sheet 372, sock 129, sheet 534, shirt 368
         3  Dot              780  sock 125, shirt 256, sheet 399, sheet pool, sock pool, pants pool
         4  The Major       1103  shirt 260, pants 134, sock 137, sock 140, sheet 432, sheet pool
         5  Gran            2091  sock 180, shirt 366, sheet 564, sheet 582, sock 198, pants 201
         6  Bald Derek      1623  sock 195, sock 198, sheet 606, sheet 624, shirt pool, pants pool
         7  Auntie Pru      1186  sheet rain, sock 227, sheet rain, pants 236, shirt 480, sock 243
         8  Sly Sid          444  sheet rain, shirt 444, sock rain, sheet pool, pants pool, sock pool

    INQUIRY: Mrs Nimbus started it, and 3 neighbours followed.

    FORM: Gran

    Match  Garden  Place  Points  Rain   Pool   Ran  Because                                           Saw
        1       5      1   2,091     0      0  16.4  clouds 9                                          -
        2       4      5   1,415     0    567  15.6  clouds 9                                          -
        3       3      7   1,002     0    891  14.8  clouds 9                                          -
        4       2      3   1,814     0      0  14.0  clouds 9                                          -
        5       1      7     539     0    237   4.6  runners 2 and Sly Sid runs and Nervous Nell runs  Sly Sid, Nervous Nell
        6       8      4   1,230     0  1,083  18.8  clouds 9                                          -
        7       7      1   2,229     0      0  18.0  clouds 9                                          -
        8       6      2   1,543     0    613  17.1  clouds 9                                          -

    Because                                           Matches  Won  Points  Rain   Pool  Average
    runners 2 and Sly Sid runs and Nervous Nell runs        1    0     539     0    237      539
    clouds 9                                                7    2  11,324     0  3,154    1,617
    never                                                   0    0       0     0      0        -
    all                                                     8    2  11,863     0  3,391    1,482

    """

  with_tool(() => { expect run_command(arguments) == CommandResult { stdout } })
}

test "a bluff follows just the named neighbour who meets its count" with scenarios {
  arguments = "--seed 1 --storms 1 -e 'Gran: bluff when Mrs Nimbus runs and runners 1, run when drops 2' --follow Gran --watch 2"
  stdout = """
    THE BACK GARDEN LAUNDRY CUP, after 1 storm

    #  Neighbour     Points  Played  Won  Soaked  Splashes  Stampedes  Habit
    1  The Major     13,166       8    1       0         4          1  run when seconds 15 or runners 3
    2  Bald Derek    12,687       8    1       1         4          0  run when drops 1
    3  Mrs Nimbus    11,798       8    0      12         0          1  run carefully when clouds 7
    4  Nervous Nell  11,189       8    0       6         4          0  run when runners 1
    5  Gran          10,929       8    2       9         4          0  bluff when Mrs Nimbus runs and runners 1, run when drops 2
    6  Auntie Pru    10,160       8    1       7         4          0  run when clouds 6 and runners 1
    7  Dot            9,311       8    2      15         3          0  run when runners 2
    8  Sly Sid        8,916       8    1      14         4          6  bluff when clouds 5, run when drops 2

    REPLAY: Match 2 of 8, with 1 lead change

    Garden  Neighbour     Points  Washing
         1  Auntie Pru      1433  pants 119, shirt 246, sheet 384, sock 132, sock 135, sheet 417
         2  Bald Derek       930  pants 73, shirt 154, sock 80, sock 83, sheet 261, sheet 279
         3  The Major       1352  sheet 492, sheet 510, shirt 350, sock pool, sock pool, pants pool
         4  Mrs Nimbus      1225  sock 167, sheet 516, pants 178, shirt 364, sheet rain, sock rain
         5  Gran            2292  sheet 597, pants 204, sock 207, sheet 633, shirt 432, sock 219
         6  Dot             1544  sheet 564, shirt 386, sheet 594, pants pool, sock pool, sock pool
         7  Nervous Nell    1505  sheet 546, pants 187, sock 190, sheet 582, sock pool, shirt pool
         8  Sly Sid          465  pants 231, sock 234, sheet rain, sock rain, shirt rain, sheet pool

    INQUIRY: Sly Sid started it with an empty basket, and 2 neighbours followed.

    FORM: Gran

    Match  Garden  Place  Points   Rain  Pool   Ran  Because  Saw
        1       6      8       0  1,784   708  20.6  drops 2  -
        2       5      1   2,292      0     0  19.1  drops 2  -
        3       4      1   2,345      0     0  19.1  drops 2  -
        4       3      7     402  1,158   621  17.6  drops 2  -
        5       2      3   2,041      0     0  16.7  drops 2  -
        6       1      3   1,781    378     0  17.0  drops 2  -
        7       8      3   1,839      0   723  21.7  drops 2  -
        8       7      7     229  1,612   726  21.3  drops 2  -

    Because  Matches  Won  Points   Rain   Pool  Average
    drops 2        8    2  10,929  4,932  2,778    1,366
    never          0    0       0      0      0        -
    all            8    2  10,929  4,932  2,778    1,366

    """

  with_tool(() => { expect run_command(arguments) == CommandResult { stdout } })
}

test "a name that is written twice counts once, and the highest count has to be met"
    with scenarios {
  arguments = "--seed 1 --storms 1 -e 'Gran: run when Dot runs and dot runs and runners 1 and runners 2' --follow Gran --watch 1"
  stdout = """
    THE BACK GARDEN LAUNDRY CUP, after 1 storm

    #  Neighbour     Points  Played  Won  Soaked  Splashes  Stampedes  Habit
    1  The Major     13,166       8    1       0         4          2  run when seconds 15 or runners 3
    2  Bald Derek    12,687       8    1       1         4          0  run when drops 1
    3  Mrs Nimbus    11,798       8    0      12         0          0  run carefully when clouds 7
    4  Nervous Nell  11,317       8    0       6         4          0  run when runners 1
    5  Auntie Pru    10,160       8    2       7         4          0  run when clouds 6 and runners 1
    6  Sly Sid        8,916       8    1      14         4          6  bluff when clouds 5, run when drops 2
    7  Dot            8,862       8    1      16         3          0  run when runners 2
    8  Gran           5,981       8    2      27         2          0  run when Dot runs and Dot runs and runners 1 and runners 2

    REPLAY: Match 1 of 8, with 2 lead changes

    Garden  Neighbour     Points  Washing
         1  Sly Sid         1781  pants 185, shirt rain, sheet 582, sock 198, sock 201, sheet 615
         2  Auntie Pru      1513  pants 126, shirt 260, sock 133, sock 136, sheet 420, sheet 438
         3  Bald Derek       584  sheet 204, sheet 222, shirt 158, sock pool, sock pool, pants pool
         4  The Major       1949  sock 166, sheet 510, pants 175, shirt 358, sheet 552, sock 188
         5  Mrs Nimbus      1649  sheet 507, pants 175, sock 179, sheet 552, shirt rain, sock 236
         6  Gran            1608  sheet 588, shirt 402, sheet 618, pants pool, sock pool, sock pool
         7  Dot             1569  sheet 570, pants 195, sock 198, sheet 606, sock pool, shirt pool
         8  Nervous Nell    1711  pants 206, sock 209, sheet 639, sock 217, shirt 440, sheet pool

    INQUIRY: The Major started it, and 3 neighbours followed.

    FORM: Gran

    Match  Garden  Place  Points   Rain  Pool   Ran  Because                                            Saw
        1       6      5   1,608      0   642  18.2  Dot runs and Dot runs and runners 1 and runners 2  Sly Sid, The Major, Mrs Nimbus, Dot
        2       5      1   2,226      0     0  18.0  Dot runs and Dot runs and runners 1 and runners 2  The Major, Mrs Nimbus, Dot
        3       4      1   2,147      0     0  16.8  Dot runs and Dot runs and runners 1 and runners 2  Dot, Nervous Nell
        4       3     =7       0  1,632   648  18.5  Dot runs and Dot runs and runners 1 and runners 2  Dot, Nervous Nell
        5       2     =7       0  2,459     0  19.7  Dot runs and Dot runs and runners 1 and runners 2  Dot, Nervous Nell, Sly Sid
        6       1      8       0  2,368     0  18.9  Dot runs and Dot runs and runners 1 and runners 2  Dot, Auntie Pru, The Major
        7       8     =6       0  3,029     0     -  never                                              -
        8       7     =7       0  2,944     0     -  never                                              -

    Because                                            Matches  Won  Points    Rain   Pool  Average
    Dot runs and Dot runs and runners 1 and runners 2        6    2   5,981   6,459  1,290      996
    never                                                    2    0       0   5,973      0        0
    all                                                      8    2   5,981  12,432  1,290      747

    """

  with_tool(() => { expect run_command(arguments) == CommandResult { stdout } })
}

test "a season whose highlight has leads that last only moments" with scenarios {
  arguments = "--seed 131 --storms 12"
  stdout = """
    THE BACK GARDEN LAUNDRY CUP, after 12 storms

    #  Neighbour      Points  Played  Won  Soaked  Splashes  Stampedes  Habit
    1  The Major     131,235      84   10      24        30         10  run when seconds 15 or runners 3
    2  Bald Derek    124,187      84   27      94        30          6  run when drops 1
    3  Mrs Nimbus    123,339      84    7      30         0         46  run carefully when clouds 7
    4  Auntie Pru    116,183      84    9      38        29          0  run when clouds 6 and runners 1
    5  Nervous Nell  105,199      84    6      34        29          0  run when runners 1
    6  Sly Sid        95,480      84   17     201        30         22  bluff when clouds 5, run when drops 2
    7  Dot            92,558      84    7     120        29          0  run when runners 2

    HIGHLIGHT: Match 43 of 84, with 7 lead changes

    Garden  Neighbour     Points  Washing
         1  The Major          0  shirt rain, sheet rain, sheet rain, sock rain, sock rain, pants rain
         2  Mrs Nimbus       825  sock 131, sheet 408, sock 141, pants 145, sheet rain, shirt rain
         3  Auntie Pru       898  shirt 142, pants 75, sheet 240, sheet 258, sock 90, sock 93
         4  Dot              518  shirt 116, sock 61, sock 64, sheet 204, pants 73, sheet pool
         5  Sly Sid            0  sock rain, shirt rain, sock rain, sheet rain, sheet rain, pants rain
         6  Nervous Nell     475  shirt 106, sock 56, sheet 180, pants 65, sock 68, sheet pool
         7  Bald Derek         0  shirt rain, sheet rain, sheet rain, pants pool, sock pool, sock pool

    INQUIRY: Sly Sid started it with an empty basket, and 3 neighbours followed.

    """

  with_tool(() => { expect run_command(arguments) == CommandResult { stdout } })
}

test "Sly Sid isn't said to be in front once he has lost the lead" with scenarios {
  with_tool(() => {
    expect run_command("--seed 131").exit_code == 0
    svg = scenarios.read_file("laundry-cup.svg") else panic("it was saved")
    is_said = svg.contains("And now Sly Sid is in front! Bald Derek has been hung out to dry.")
    expect not is_said
  })
}

test "a long habit is printed whole" with scenarios {
  arguments = "--seed 1 --storms 1 -e 'Gran: bluff when seconds 4, run carefully when clouds 7 and runners 1 or Bald Derek runs and clouds 6 or drops 3'"
  stdout = """
    THE BACK GARDEN LAUNDRY CUP, after 1 storm

    #  Neighbour     Points  Played  Won  Soaked  Splashes  Stampedes  Habit
    1  The Major     13,166       8    1       0         4          1  run when seconds 15 or runners 3
    2  Bald Derek    12,687       8    2       1         4          0  run when drops 1
    3  Mrs Nimbus    11,798       8    0      12         0          1  run carefully when clouds 7
    4  Gran          11,087       8    1      17         0          1  bluff when seconds 4, run carefully when clouds 7 and runners 1 or Bald Derek runs and clouds 6 or drops 3
    5  Nervous Nell  10,285       8    0       6         4          0  run when runners 1
    6  Auntie Pru    10,160       8    1       7         4          0  run when clouds 6 and runners 1
    7  Sly Sid        8,916       8    1      14         4          5  bluff when clouds 5, run when drops 2
    8  Dot            8,363       8    2      15         3          0  run when runners 2

    HIGHLIGHT: Match 7 of 8, with 3 lead changes

    Garden  Neighbour     Points  Washing
         1  Dot                0  pants rain, shirt rain, sheet rain, sock rain, sock rain, sheet rain
         2  Nervous Nell       0  pants rain, shirt rain, sock rain, sock rain, sheet rain, sheet rain
         3  Sly Sid          402  sheet rain, sheet rain, shirt 402, sock pool, sock pool, pants pool
         4  Auntie Pru      2257  sock 194, sheet 594, pants 203, shirt 414, sheet 636, sock 216
         5  Bald Derek      2226  sheet 579, pants 198, sock 201, sheet 615, shirt 420, sock 213
         6  The Major       1352  sheet 492, shirt 338, sheet 522, pants pool, sock pool, sock pool
         7  Mrs Nimbus      1549  sheet 558, pants 192, sock 196, sheet 603, sock rain, shirt rain
         8  Gran            1721  pants 205, sock 209, sheet 642, sock 219, shirt 446, sheet rain

    INQUIRY: The Major started it, and 3 neighbours followed.

    """

  with_tool(() => { expect run_command(arguments) == CommandResult { stdout } })
}

test "a long habit isn't shrunk to a smear in the film" with scenarios {
  habit = "bluff when seconds 4, run carefully when clouds 7 and runners 1 or Bald Derek runs and "
    + "clouds 6 or drops 3"
  with_tool(() => {
    expect run_command("--storms 1 -e 'Gran: {habit}'").exit_code == 0
    svg = scenarios.read_file("laundry-cup.svg") else panic("it was saved")
    drawn = svg.split_text("font-size='").filter(text => text.contains(">bluff when seconds 4"))
    sizes = drawn.filter_map(text => text.cut('\'').0.to_float())
    expect sizes.size == 2
    expect sizes.filter(size => size < 8.0) == []
  })
}

test "copying a name with 'and' in it is refused, with the reason why it can't be" with scenarios {
  expect_refusal(
    "-e 'Gran: run when Tom and Jerry runs' -e 'Tom and Jerry: run when drops 1'",
    "can't enter 'Gran: run when Tom and Jerry runs': expected a trigger such as 'drops 2', but "
      + "found 'tom'. A name with 'and', 'or' or a comma in it can't be used in a trigger",
  )
}

test "so is copying a name with a comma in it" with scenarios {
  expect_refusal(
    "-e 'Smith, Jr: run when drops 1' -e 'Gran: run when drops 2 or Smith, Jr runs'",
    "can't enter 'Gran: run when drops 2 or Smith, Jr runs': expected a trigger such as 'drops 2', "
      + "but found 'smith'. A name with 'and', 'or' or a comma in it can't be used in a trigger",
  )
}
