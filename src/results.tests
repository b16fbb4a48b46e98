import ./helpers

fn report_of(rules: [Str]) -> Report { Report(3, helpers.match_of_socks(rules)) }

test "the verdict says who started it, how, and how many followed" {
  (idler, follower) = ("run when seconds 999", "run when runners 1")
  bluffer = "bluff when seconds 1, {idler}"
  expect verdict(report_of([follower, "run when seconds 1", follower]))
    == "P1 started it, and 2 neighbours followed."
  expect verdict(report_of([follower, idler, bluffer]))
    == "P2 started it with an empty basket, and 1 neighbour followed."
  expect verdict(report_of([idler, "run when seconds 1"])) == "P1 went first, but nobody followed."
  expect verdict(report_of([idler, follower]))
    == "Nobody left their deckchair, so there's nobody to blame."
}

test "each number is printed under its own heading" {
  highlight = report_of(["run when seconds 999", "run when seconds 1"])
  entrant = highlight.game.players[1]
  row = Standing { entrant, points: 1234, played: 8, won: 7, soaked: 6, splashes: 5, stampedes: 4 }
  printed = text(Season { storms: 4, matches: 8, league: [row], highlight })
  expect printed.starts_with("""
    THE BACK GARDEN LAUNDRY CUP, after 4 storms

    #  Neighbour  Points  Played  Won  Soaked  Splashes  Stampedes  Habit
    1  P1          1,234       8    7       6         5          4  run when seconds 1

    HIGHLIGHT: Match 3 of 8, with 1 lead change

    """)
}
