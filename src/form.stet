// One neighbour's season, match by match.
import ./habits { Entrant, Trigger }
import ./laws
import ./ledger { Ledger }
import ./play { Match }

// When and why they set off for real.
pub data Run {
  moment: Int,
  part: List<Trigger>,  // the "or" part of their rule that sent them
  saw: List<Text>,      // the runners whom it needed, upwind first
}

pub data Performance { garden: Int, place: Int, is_shared: Bool, points: Ledger, run: Run? }

pub fn Performance.new(game: Match, garden: Int) -> Performance {
  spec full_time = game.frames[game.frames.size - 1]
  spec mine = laws.points_of(full_time[garden])

  claim result.points == ledger.of_garden(game, garden)

  // Their points and their win are the ones that the league records.
  claim result.garden == garden and result.points.kept == mine
  claim result.is_win() == laws.is_ahead(full_time, garden)
  claim result.place == 1 + full_time.count(them => laws.points_of(them) > mine)
  claim result.is_shared
    == any other, them in full_time { other != garden and laws.points_of(them) == mine }

  scores = game.scores(game.whistle())
  Performance {
    garden,
    place: 1 + scores.count(score => score > scores[garden]),
    is_shared: scores.count(score => score == scores[garden]) > 1,
    points: ledger.of_garden(game, garden),
    run: game.real_run(garden).map(outing => Run {
      moment: outing.moment,
      part: outing.decision.part,
      saw: outing.decision.followed.map(runner => game.players[runner].name),
    }),
  }
}

pub fn Performance.is_win(self) -> Bool { @place == 1 and not @is_shared }

pub data Form { entrant: Entrant, matches: List<Performance> = [] }

// The matches in which their rule's "or" part at this position sent them. If it's written twice,
// the first has them all.
pub fn Form.sent_by(self, at: Int) -> List<Performance> {
  parts = @entrant.habit.run.parts
  if parts.find(parts[at]) != at { return [] }
  @matches.filter(each => each.run is some(run) and run.part == parts[at])
}

pub fn Form.sat_out(self) -> List<Performance> { @matches.filter(each => each.run is none) }
