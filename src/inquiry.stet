// Who started the stampede.
import ./play { Outing }

pub data Stampede {
  start: Outing,
  // The first outing of each other neighbour whom it drew out, directly or through others.
  followers: List<Outing>,
}

// Whether `at` followed a runner who was then on the outing `seen`, and not on a later one.
spec fn was_watching(outings: [Outing], at: Int, seen: Int) -> Bool {
  if not (0 <= seen < at < outings.size) { return false }
  (follower, runner) = (outings[at], outings[seen])
  follower.decision.followed.has(runner.garden)
    and runner.moment < follower.moment
    and every later in seen + 1..outings.size {
      outings[later].garden != runner.garden or outings[later].moment >= follower.moment
    }
}

// Whether a chain of people following each other leads back from one outing to another.
spec fn leads_back(outings: [Outing], first: Int, at: Int) -> Bool {
  decreases at

  at == first or any seen in 0..at {
    first <= seen and was_watching(outings, at, seen) and leads_back(outings, first, seen)
  }
}

// Whether this is the outing on which another neighbour first joined the stampede.
spec fn is_joining(outings: [Outing], first: Int, at: Int) -> Bool {
  0 <= first < at < outings.size and leads_back(outings, first, at) and every earlier in first..at {
    outings[earlier].garden != outings[at].garden or not leads_back(outings, first, earlier)
  }
}

// The first outing of each other neighbour who joined it, in order.
spec fn drawn_out(outings: [Outing], first: Int) -> [Outing] {
  opaque
  joined_before(outings, first, outings.size)
}

spec fn joined_before(outings: [Outing], first: Int, end: Int) -> [Outing] {
  if end <= 0 { return [] }
  joined_before(outings, first, end - 1)
    + if is_joining(outings, first, end - 1) { [outings[end - 1]] } else { [] }
}

// Traces the alarm that spread from one outing.
fn spread_from(outings: [Outing], first: Size) -> Stampede {
  require first < outings.size
  claim result.start == outings[first] and result.followers == drawn_out(outings, first)
  claim every follower in result.followers {
    outings.has(follower) and not follower.decision.followed.is_empty()
  }

  start = outings[first]
  var is_part = List.filled(outings.size, false), followers = List<Outing>()
  is_part[first] = true
  for at in first + 1..outings.size {
    invariant every index in 0..outings.size {
      is_part[index] == (index < at and leads_back(outings, first, index))
    }

    // The followers so far are the spec's, and the next two say whose gardens they have.
    invariant followers == joined_before(outings, first, at)
    invariant every index in first..at {
      if is_part[index] {
        outings[index].garden == start.garden
          or followers.any(each => each.garden == outings[index].garden)
      }
    }

    invariant every each in followers {
      any index in first..at { is_part[index] and outings[index].garden == each.garden }
    }

    outing = outings[at]

    // A bluffer goes out twice, and it's the latest outing that was seen.
    is_part[at] = outing.decision.followed.any(garden => {
      seen = outings.find_last_where(each => each.garden == garden and each.moment < outing.moment)
      seen is some(index) and is_part[index]
    })

    prove is_part[at] == leads_back(outings, first, at)
    is_new = outing.garden != start.garden and followers.all(each => each.garden != outing.garden)
    prove (is_part[at] and is_new) == is_joining(outings, first, at)
    if is_part[at] and is_new { followers.push(outing) }
  }

  Stampede { start, followers }
}

// Of the unprompted outings before `end`, this is the earliest of those that drew out the most.
pub spec fn is_verdict(found: Stampede, outings: [Outing], end: Int) -> Bool {
  end <= outings.size and any first in 0..end {
    found.start == outings[first]
      and found.followers == drawn_out(outings, first)
      and every other in 0..end {
        if outings[other].decision.followed.is_empty() {
          drawn_out(outings, other).size + Int(other < first) <= found.followers.size
        }
      }
  }
}

// Blames the unprompted outing that drew out the most neighbours, or the earliest of several.
pub fn investigate(outings: [Outing]) -> Stampede? {
  claim (result is none) == outings.all(outing => not outing.decision.followed.is_empty())

  // Whoever is circled went out by themselves, and everyone counted against them was following.
  claim if result is some(found) {
    outings.has(found.start)
      and found.start.decision.followed.is_empty()
      and found.followers.all(each => outings.has(each) and not each.decision.followed.is_empty())
  }

  // They're blamed for just those who lead back to them, and nobody else is more to blame.
  claim if result is some(found) { is_verdict(found, outings, outings.size) }

  var biggest: Stampede? = none
  for at, outing in outings {
    invariant (biggest is none) == outings[..at].all(each => not each.decision.followed.is_empty())
    invariant if biggest is some(found) { is_verdict(found, outings, at) }

    if not outing.decision.followed.is_empty() { continue }
    stampede = spread_from(outings, at)
    if biggest is some(other) and other.followers.size >= stampede.followers.size { continue }
    biggest = stampede
  }

  biggest
}
