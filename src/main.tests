import server/scenarios { CommandResult, run_command }

fn with_tool(scene: fn()) { scenarios.run(main, autostart: false, scene) }

test "the same seed gives the same season, and another seed another" with scenarios {
  with_tool(() => {
    first = run_command("--storms 1 --seed 5")
    expect first.exit_code == 0 and first.stdout.contains("after 1 storm\n")
    expect run_command("--storms 1 --seed 5") == first
    expect run_command("--storms 1 --seed -5").stdout != first.stdout
  })
}

test "a season has 12 storms, or as many as are asked for" with scenarios {
  (arguments, storms) = each(("", 12), ("--storms 13", 13))
  with_tool(() => {
    printed = run_command(arguments).stdout
    expect printed.contains("after {storms} storms\n")
      and printed.contains(" of {storms * 7}, with")
  })
}

test "an entrant joins the league, and plays by their own rule" with scenarios {
  with_tool(() => {
    lines = run_command("--storms 1 --enter 'Gran: run when seconds 999'").stdout.lines()
    row = lines.first_where(line => line.contains("Gran")) else ""
    expect row.words().list().join(" ") == "8 Gran 0 8 0 48 0 0 run when seconds 999"
  })
}

test "everyone who's entered plays" with scenarios {
  with_tool(() => {
    printed = run_command("--storms 1 -e 'Al: run when drops 3' -e 'Vi: run when clouds 8'").stdout
    expect printed.contains(" of 9, with") and printed.contains(" Al ") and printed.contains(" Vi ")
  })
}

test "a wrong command line is refused" with scenarios {
  with_tool(() => {
    expect run_command("--storms 0").exit_code == 2
    expect run_command("-e 'dot: run when drops 1'")
      == CommandResult { exit_code: 2, stderr: "laundry-cup: dot already lives on the terrace\n" }
    expect run_command("-e 'Gran: run when clouds 10'") == CommandResult {
      exit_code: 2,
      stderr: "laundry-cup: can't enter 'Gran: run when clouds 10': clouds get no darker than 9\n",
    }
  })
}

test "the highlight is saved where it's asked for" with scenarios {
  with_tool(() => {
    expect run_command("--storms 1").exit_code == 0
    expect run_command("--storms 1 -o again.svg").exit_code == 0
    svg = scenarios.read_file("laundry-cup.svg") else ""
    expect svg.starts_with("<svg xmlns=") and scenarios.read_file("again.svg") == svg
    expect run_command("--storms 1 -o nowhere/cup.svg") == CommandResult {
      exit_code: 1,
      stderr: "laundry-cup: can't save the highlight: \"nowhere/cup.svg\": no such file or folder\n",
    }
  })
}
