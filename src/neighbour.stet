// One neighbour during a match. They act on a View, and on what they know by heart: their routes,
// and who has which garden. They're never handed the storm, the pool or what the others are doing.
import ./ground { Garden, Peg, Spot }
import ./habits { Entrant, Habit, Rule, Senses, Trigger }
import ./washing { Item }

// An armful that's any taller hides everything.
pub const eye_level = 26

const running_stride = 12
const careful_stride = 9
const strolling_stride = 5

// These are counts of moments.
pub const reaction_time = 4
const snatching_time = 1
const floundering_time = 12

// From over the fence, a stroll with an empty basket is as alarming as the real thing.
pub table Activity | is_alarming: Bool | is_watching: Bool {
  sitting          | false             | true
  bluffing         | true              | true
  sauntering_back  | false             | true
  startled         | false             | false
  fetching         | true              | false
  carrying         | true              | false
  floundering      | false             | false
  indoors          | false             | false
}

pub data View {
  clouds: Int = 0,
  drops: Int = 0,
  seconds: Int = 0,
  runners: List<Int> = [],  // the gardens where someone can be seen going for their washing
  pool: Spot? = none,
}

pub data Routes { door: Spot, deckchair: Spot, pegs: [Peg] }

pub fn routes_of(garden: Garden) -> Routes {
  Routes { door: garden.door, deckchair: garden.deckchair, pegs: garden.pegs }
}

// Why someone set off. `part` is the "or" part of their rule that sent them. `followed` has the
// gardens of the runners whom it names, or of all in sight if those weren't enough. It's empty if
// they'd have gone without seeing anyone.
pub data Decision { is_bluff: Bool, part: List<Trigger>, followed: List<Int> }

// Whether these triggers all hold for someone with this view, if those gardens' runners were in
// sight.
spec fn holds_with(part: [Trigger], players: [Entrant], view: View, runners: [Int]) -> Bool {
  every trigger in part {
    match trigger {
      :at_least(:clouds, level) => level <= view.clouds
      :at_least(:drops, level) => level <= view.drops
      :at_least(:runners, level) => level <= runners.size
      :at_least(:seconds, level) => level <= view.seconds
      :runs(name) => any garden in runners { has_garden(players, name, garden) }
    }
  }
}

spec fn has_garden(players: [Entrant], name: Str, garden: Int) -> Bool {
  0 <= garden < players.size and players[garden].name == name
}

spec fn fires_with(rule: Rule, players: [Entrant], view: View, runners: [Int]) -> Bool {
  any part in rule.parts { holds_with(part, players, view, runners) }
}

spec fn fires(rule: Rule, players: [Entrant], view: View) -> Bool {
  fires_with(rule, players, view, view.runners)
}

spec fn is_named(part: [Trigger], players: [Entrant], garden: Int) -> Bool {
  any trigger in part { trigger is :runs(name) and has_garden(players, name, garden) }
}

// A part of the rule holds. Nobody gets the blame if the rule would have fired with nobody in
// sight, and nobody else does if that part would have held with just those whom it names.
spec fn Decision.is_due_to(self, rule: Rule, players: [Entrant], view: View) -> Bool {
  named = view.runners.filter(garden => is_named(@part, players, garden))
  rule.parts.has(@part)
    and holds_with(@part, players, view, view.runners)
    and if fires_with(rule, players, view, []) {
      @followed.is_empty()
    } else if holds_with(@part, players, view, named) {
      @followed == named
    } else {
      @followed == view.runners
    }
}

fn decide(rule: Rule, players: [Entrant], view: View, is_bluff: Bool) -> Decision? {
  claim (result is not none) == fires(rule, players, view)
  claim if result is some(made) {
    made.is_bluff == is_bluff and made.is_due_to(rule, players, view)
  }

  // Someone who only went because of others never passes for having started it, and has followed
  // each neighbour whom their part names.
  claim if result is some(made) and not fires_with(rule, players, view, []) {
    not made.followed.is_empty() and every trigger in made.part {
      if trigger is :runs(name) {
        any garden in made.followed { has_garden(players, name, garden) }
      }
    }
  }

  // Those who get the blame would have been enough to send them.
  claim if result is some(made) { holds_with(made.part, players, view, made.followed) }

  alone = Senses { clouds: view.clouds, drops: view.drops, seconds: view.seconds }
  if rule.first_firing_part(alone) is some(part) {
    return Decision { is_bluff, part, followed: [] }
  }

  if view.runners.is_empty() { return none }  // as it is in most moments
  runners = view.runners.map(garden => players[garden].name[..])
  part = try rule.first_firing_part(Senses { ..alone, runners })

  // If those whom it names meet its counts too, the others in sight made no difference.
  named = view.runners.filter(garden => part.has(:runs(players[garden].name)))
  names = named.map(garden => players[garden].name[..])
  are_enough = part.all(trigger => trigger.fires(Senses { ..alone, runners: names }))
  Decision { is_bluff, part, followed: if are_enough { named } else { view.runners } }
}

pub data Neighbour {
  spot: Spot,
  items: List<Item>,  // one for each peg
  activity: Activity = :sitting,
  pause: Int = 0,  // moments until they can move again
  has_bluffed: Bool = false,
}

pub fn Neighbour.new(garden: Garden) -> Neighbour {
  Neighbour { spot: garden.deckchair, items: garden.pegs.map(peg => Item(peg.kind)) }
}

pub fn Neighbour.is_blind(self) -> Bool {
  claim result
    == (@items.filter(item => item.place == :arms).sum(item => item.kind.bulk) > eye_level)

  washing.armful_height(@items) > eye_level
}

// They set off as soon as their own rule fires, and a real run comes before a bluff.
pub spec fn Neighbour.would_decide(
  self,
  decision: Decision?,
  habit: Habit,
  players: [Entrant],
  view: View,
) -> Bool {
  if @activity.is_watching and fires(habit.run, players, view) {
    decision is some(made) and not made.is_bluff and made.is_due_to(habit.run, players, view)
  } else if @activity == :sitting and not @has_bluffed and fires(habit.bluff, players, view) {
    decision is some(made) and made.is_bluff and made.is_due_to(habit.bluff, players, view)
  } else {
    decision is none
  }
}

// Plays one moment, and returns the decision if it's the one in which they set off.
pub fn Neighbour.act(
  edit self,
  habit: Habit,
  routes: Routes,
  players: [Entrant],
  view: View,
) -> Decision? {
  claim (old self).would_decide(result, habit, players, view)
  claim if result is some(made) {
    @spot == old @spot and @activity == if made.is_bluff { :bluffing } else { :startled }
  }

  // Nobody leaves their deckchair otherwise, and nobody turns back from a real run.
  claim if old @activity == :sitting and result is none {
    @activity == :sitting and @spot == old @spot
  }

  claim @activity.is_watching == ((old @activity).is_watching and result?.is_bluff != false)

  // They bluff at most once, and touch no washing until they run for real.
  claim @has_bluffed == (old @has_bluffed or result?.is_bluff == true)
  claim if (old @activity).is_watching { @items == old @items }

  // Nobody walks into a pool that they can see.
  claim if view.pool is some(pool) and (old @spot).is_clear_of(pool) { @spot.is_clear_of(pool) }

  // Handling the washing changes nothing but where it is, and nobody hangs it out again.
  claim @items.size == (old @items).size
  claim every peg, item in @items { item.is_moved_from((old @items)[peg]) }

  // Washing is only taken down at its peg, and only gets indoors by the door.
  claim every peg, item in @items {
    if item.place != (old @items)[peg].place {
      if item.place == :arms { @spot == routes.pegs[peg].stand() } else { @spot == routes.door }
    }
  }

  // Nobody stays in until their line is bare, however wet it is.
  claim if @activity == :indoors and old @activity != :indoors {
    @items.all(item => item.place == :indoors or item.place == :pool)
  }

  if @activity.is_watching and decide(habit.run, players, view, false) is some(decision) {
    @activity = :startled
    @pause = reaction_time
    return decision
  }

  if @activity == :sitting
      and not @has_bluffed
      and decide(habit.bluff, players, view, true) is some(ruse) {
    @activity = :bluffing
    @has_bluffed = true
    return ruse
  }

  if @pause > 0 { @pause -= 1 } else { @carry_on(habit.is_careful, routes, view.pool) }
  none
}

fn Neighbour.carry_on(edit self, is_careful: Bool, routes: Routes, pool: Spot?) {
  stride = if is_careful { careful_stride } else { running_stride }
  match @activity {
    :sitting | :indoors => {}
    :bluffing => if @walk(routes.pegs[0].stand(), strolling_stride, pool) {
      @activity = :sauntering_back
    }
    :sauntering_back => if @walk(routes.deckchair, strolling_stride, pool) { @activity = :sitting }
    :startled => @activity = :fetching
    :floundering => @activity = :carrying
    :fetching => match @next_peg(is_careful) {
      some(peg) => if @walk(routes.pegs[peg].stand(), stride, pool) {
        @items[peg].snatch()
        @pause = snatching_time
      }
      none => @activity = :carrying
    }
    :carrying => if @walk(routes.door, stride, pool) {
      for edit item in @items {
        if item.place == :arms { item.bring_in() }
      }

      @activity = if @items.any(item => item.place == :line) { :fetching } else { :indoors }
    }
  }
}

// Returns none when it's time to head for the door.
fn Neighbour.next_peg(self, is_careful: Bool) -> Int? {
  peg = try @items.find_where(item => item.place == :line)
  would_blind = washing.armful_height(@items) + @items[peg].kind.bulk > eye_level
  if is_careful and would_blind { none } else { peg }
}

// Returns true on arrival.
fn Neighbour.walk(edit self, target: Spot, stride: Int, pool: Spot?) -> Bool {
  @spot = step(@spot, target, stride, pool)
  @spot == target
}

fn step(from: Spot, target: Spot, stride: Int, seen_pool: Spot?) -> Spot {
  // Nobody steps into a pool that they can see.
  claim if seen_pool is some(pool) and not from.is_in(pool) { not result.is_in(pool) }

  ahead = from.toward(target, stride)
  pool = seen_pool else return ahead
  if from.is_in(pool) or not ahead.is_in(pool) { return ahead }

  // Follow the rim, whichever way round is nearer.
  (dx, dy) = (pool.x - from.x, pool.y - from.y)
  left = from.toward(Spot { x: from.x + dy, y: from.y - dx }, stride)
  right = from.toward(Spot { x: from.x - dy, y: from.y + dx }, stride)
  swerve = if left.distance_squared(target) < right.distance_squared(target) { left } else { right }
  if swerve.is_in(pool) { from } else { swerve }
}

// Whatever was piled over their eyes ends up in the water.
pub fn Neighbour.fall_in(edit self, pool: Spot) {
  claim @activity == :floundering and @spot == pool
  claim @items.size == (old @items).size
  claim every peg, item in @items {
    item == (old @items)[peg]
      or ((old @items)[peg].place == :arms
        and item.place == :pool
        and item.kind == (old @items)[peg].kind)
  }

  // They come up able to see, and nothing is lost by someone who could see already.
  claim not @is_blind()
  claim if not (old self).is_blind() { @items == old @items }

  @spot = pool
  @activity = :floundering
  @pause = floundering_time
  for peg in reverse 0..@items.size {
    if @is_blind() and @items[peg].place == :arms { @items[peg].drop_in_pool() }
  }
}
