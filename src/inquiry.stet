// Who started the stampede.
import ./play { Outing }

pub data Stampede {
  start: Outing,
  // The first outing of each other neighbour whom it drew out, directly or through others.
  followers: List<Outing>,
}

// Traces the alarm that spread from one outing.
fn spread_from(outings: [Outing], first: Size) -> Stampede {
  require first < outings.size
  claim result.start == outings[first]
  claim every follower in result.followers {
    outings.has(follower) and not follower.decision.followed.is_empty()
  }

  start = outings[first]
  var is_part = List.filled(outings.size, false), followers = List<Outing>()
  is_part[first] = true
  for at in first + 1..outings.size {
    outing = outings[at]

    // A bluffer goes out twice, and it's the latest outing that was seen.
    is_part[at] = outing.decision.followed.any(garden => {
      seen = outings.find_last_where(each => each.garden == garden and each.moment < outing.moment)
      seen is some(index) and is_part[index]
    })

    is_new = outing.garden != start.garden and followers.all(each => each.garden != outing.garden)
    if is_part[at] and is_new { followers.push(outing) }
  }

  Stampede { start, followers }
}

// Blames the unprompted outing that drew out the most neighbours, or the earliest of several.
pub fn investigate(outings: [Outing]) -> Stampede? {
  claim (result is none) == outings.all(outing => not outing.decision.followed.is_empty())

  // Whoever is circled went out by themselves, and everyone counted against them was following.
  claim if result is some(found) {
    outings.has(found.start)
      and found.start.decision.followed.is_empty()
      and found.followers.all(each => outings.has(each) and not each.decision.followed.is_empty())
  }

  var biggest: Stampede? = none
  for at, outing in outings {
    if not outing.decision.followed.is_empty() { continue }
    stampede = spread_from(outings, at)
    if biggest is some(other) and other.followers.size >= stampede.followers.size { continue }
    biggest = stampede
  }

  biggest
}
