// Where the points that a neighbour earned in a match ended up.
import ./laws
import ./play { Match }
import ./washing { Item }

pub data Ledger { kept: Int = 0, rain: Int = 0, pool: Int = 0 }

pub fn Ledger.lost(self) -> Int { @rain + @pool }

spec fn Ledger.counted(self) -> Int { @kept + @rain + @pool }

pub fn total(ledgers: [Ledger]) -> Ledger {
  Ledger {
    kept: ledgers.sum(each => each.kept),
    rain: ledgers.sum(each => each.rain),
    pool: ledgers.sum(each => each.pool),
  }
}

// `history` has one item at each moment. Where it ends up doesn't say what wet it, since washing
// that has been rained on can still be dropped in the pool.
fn of_item(history: [Item]) -> Ledger {
  spec earned = laws.earned_by(history, history.size - 1)
  claim result.kept == history.last()?.points

  // Every point is counted once.
  claim if laws.is_history_scored(history) { result.counted() == earned }
  claim result.rain >= 0 and result.pool >= 0

  // They all go to whichever wet it first, and the pool takes a tie.
  claim if laws.is_history_scored(history) {
    every now in 1..history.size {
      if history[now].is_wet and not history[now - 1].is_wet {
        earned == if history[now].place == :pool { result.pool } else { result.rain }
      }
    }
  }

  var ledger = Ledger { kept: history[history.size - 1].points }
  for now in 1..history.size {
    invariant if laws.is_history_scored(history) {
      history[now - 1].points + ledger.rain + ledger.pool == laws.earned_by(history, now - 1)
        and (history[now - 1].is_wet or (ledger.rain == 0 and ledger.pool == 0))
    }

    invariant if laws.is_history_scored(history) {
      every then in 1..now {
        if history[then].is_wet and not history[then - 1].is_wet {
          history[now - 1].is_wet
            and 0 == if history[then].place == :pool { ledger.rain } else { ledger.pool }
        }
      }
    }

    (before, after) = (history[now - 1], history[now])
    if before.is_wet or not after.is_wet { continue }
    if after.place == :pool { ledger.pool = before.points } else { ledger.rain = before.points }
  }

  ledger
}

spec fn history_of(game: Match, garden: Int, peg: Int) -> [Item] {
  game.frames.filter_map(frame => frame.get(garden)?.items.get(peg))
}

spec fn earned_on(game: Match, garden: Int, peg: Int) -> Int {
  laws.earned_by(history_of(game, garden, peg), game.frames.size - 1)
}

fn of_peg(game: Match, garden: Int, peg: Int) -> Ledger {
  claim result.kept == game.frames[game.frames.size - 1][garden].items[peg].points
  claim if laws.is_match_scored(game) { result.counted() == earned_on(game, garden, peg) }

  history = game.frames.map(frame => frame[garden].items[peg])
  prove history == history_of(game, garden, peg)
  prove if laws.is_match_scored(game) { laws.is_history_scored(history) }
  of_item(history)
}

pub fn of_garden(game: Match, garden: Int) -> Ledger {
  spec full_time = game.frames[game.frames.size - 1][garden]
  claim result.kept == laws.points_of(full_time)

  // Every point that was earned on any of the garden's pegs is counted once.
  claim if laws.is_match_scored(game) {
    result.counted() == range_list(0, full_time.items.size).sum(peg => earned_on(game, garden, peg))
  }

  peg_count = game.frames[game.whistle()][garden].items.size
  total(List.filled_by(peg_count, peg => of_peg(game, garden, peg)))
}
