import ./helpers
import ./neighbour { Decision }

fn outing(moment: Int, garden: Int, take followed: List<Int>) -> Outing {
  Outing { garden, moment, decision: Decision { is_bluff: false, part: [], followed } }
}

// Returns when the stampede began, who began it and who followed.
fn verdict(outings: [Outing]) -> (Int, Int, List<Int>)? {
  found = try investigate(outings)
  (found.start.moment, found.start.garden, found.followers.map(each => each.garden))
}

test "the blame passes back along the chain, and not to whoever merely ran first" {
  outings = [outing(5, 0, []), outing(20, 3, []), outing(30, 2, [3]), outing(40, 1, [2])]
  expect verdict(outings) == (20, 3, [2, 1])
}

test "when two are equally to blame, it's the earlier" {
  expect verdict([outing(5, 2, []), outing(9, 0, []), outing(20, 1, [0, 2])]) == (5, 2, [1])
}

test "the one who drew out more is blamed, though they went later" {
  outings = [
    outing(5, 0, []),
    outing(6, 1, [0]),
    outing(9, 2, []),
    outing(12, 3, [2]),
    outing(20, 4, [3]),
  ]
  expect verdict(outings) == (9, 2, [3, 4])
}

test "a follower who bluffs and then runs is counted once" {
  expect verdict([outing(5, 0, []), outing(9, 1, [0]), outing(20, 1, [0])]) == (5, 0, [1])
}

test "a bluff isn't blamed for what the bluffer's real run started" {
  expect verdict([outing(5, 0, []), outing(90, 0, []), outing(99, 1, [0])]) == (90, 0, [1])
}

test "a bluffer who falls for their own panic isn't their own follower" {
  outings = [outing(5, 0, []), outing(9, 1, [0]), outing(20, 0, [1]), outing(30, 2, [0])]
  expect verdict(outings) == (5, 0, [1, 2])
}

test "with no stampede, it's the first to go, and with no outing it's nobody" {
  expect verdict([outing(5, 1, []), outing(9, 0, [])]) == (5, 1, [])
  expect verdict([]) is none
}

test "in a real match, every follower saw someone who was already in the stampede" (seed: Int) {
  game = helpers.mixed_match(seed)
  found = investigate(game.outings) else panic("the cloud watcher always goes")
  var running: List<Int> = [found.start.garden]
  for follower in found.followers {
    expect follower.moment > found.start.moment and not running.has(follower.garden)
    expect follower.decision.followed.any(seen => running.has(seen))
    running.push(follower.garden)
  }
}
