// The washing, and what it's worth.

// `rate` is the points for each moment of drying, `width` is the length of line that it takes up,
// and `bulk` is the height that it adds to an armful.
pub table Kind | rate: Int | width: Int | bulk: Int {
  sheet        | 3         | 44         | 10
  shirt        | 2         | 24         | 5
  pants        | 1         | 18         | 3
  sock         | 1         | 12         | 2
}

// Everyone has the same wash, though not pegged out in the same order.
pub const wash: List<Kind> = [:sheet, :sheet, :shirt, :pants, :sock, :sock]

pub type Place = line | arms | indoors | pool

pub type Item {
  pub readonly kind: Kind,
  pub readonly place: Place = :line,
  pub readonly is_wet: Bool = false,
  pub readonly points: Int = 0,
}
  // Wet washing is worth nothing, and nothing is worth less.
  claim @points >= 0 and (not @is_wet or @points == 0)
  claim if @place == :pool { @is_wet }

pub fn Item.new(kind: Kind) -> Item {
  claim result.kind == kind and result.place == :line and not result.is_wet and result.points == 0

  Item { kind }
}

// Lets one moment go by. `is_raining` says whether the rain has reached this item's peg.
pub fn Item.pass_moment(edit self, is_raining: Bool) {
  claim @kind == old @kind and @place == old @place
  claim @is_wet == (old @is_wet or (is_raining and @place != :indoors))
  claim if not @is_wet {
    @points == old @points + if @place == :line { @kind.rate } else { 0 }
  }

  // No weather can touch what's indoors.
  claim if @place == :indoors { self == old self }

  if is_raining and @place != :indoors {
    @is_wet = true
    @points = 0
  } else if @place == :line and not @is_wet {
    @points += @kind.rate
  }
}

// It's the same item, where it was or one step nearer home.
pub spec fn Item.is_moved_from(self, before: Item) -> Bool {
  (@kind, @is_wet, @points) == (before.kind, before.is_wet, before.points)
    and (@place == before.place
      or (before.place == :line and @place == :arms)
      or (before.place == :arms and @place == :indoors))
}

pub fn Item.snatch(edit self) {
  require @place == :line
  claim self == Item { ..old self, place: :arms }

  @place = :arms
}

pub fn Item.bring_in(edit self) {
  require @place == :arms
  claim self == Item { ..old self, place: :indoors }

  @place = :indoors
}

pub fn Item.drop_in_pool(edit self) {
  require @place == :arms
  claim @kind == old @kind and @place == :pool and @points == 0

  self = Item { kind: @kind, place: :pool, is_wet: true, points: 0 }
}

pub fn score(items: [Item]) -> Int { items.sum(item => item.points) }

pub fn armful_height(items: [Item]) -> Int {
  items.sum(item => if item.place == :arms { item.kind.bulk } else { 0 })
}
