// The laws of the game, as a referee would apply them to the record of a match. None of this runs:
// `play` is proved to keep them.
import ./ground { Garden }
import ./neighbour { Neighbour }
import ./washing { Item }
import ./weather { Storm }

// Everyone begins in their deckchair, with a line of dry washing and no points.
pub spec fn is_fair_start(gardens: [Garden], frame: [Neighbour]) -> Bool {
  frame.size == gardens.size and every index, garden in gardens {
    player = frame[index]
    player.activity == :sitting
      and player.spot == garden.deckchair
      and player.items.size == garden.pegs.size
      and every peg, item in player.items {
        item.kind == garden.pegs[peg].kind
          and item.place == :line
          and not item.is_wet
          and item.points == 0
      }
  }
}

// What one moment does to an item, given whether the rain has reached its peg.
spec fn is_item_scored(before: Item, after: Item, is_raining: Bool) -> Bool {
  gets_wet = after.place == :pool or (is_raining and after.place != :indoors)
  earned = if after.place == :line { after.kind.rate } else { 0 }
  after.kind == before.kind
    and after.is_wet == (before.is_wet or gets_wet)
    and after.points == (if after.is_wet { 0 } else { before.points + earned })
    and (after.place != :line or before.place == :line)
    and (before.place != :indoors or after == before)
}

pub spec fn is_wash_scored(before: [Item], after: [Item], soakings: [Int], now: Int) -> Bool {
  before.size == soakings.size
    and after.size == soakings.size
    and every peg, soaking in soakings { is_item_scored(before[peg], after[peg], now >= soaking) }
}

// Every garden has had this moment, and its own rain.
pub spec fn is_moment_scored(
  storm: Storm,
  before: [Neighbour],
  after: [Neighbour],
  now: Int,
) -> Bool {
  before.size == storm.exposures.size
    and after.size == storm.exposures.size
    and every index, exposure in storm.exposures {
      is_wash_scored(before[index].items, after[index].items, exposure.soakings, now)
    }
}
