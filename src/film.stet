// Turns "where is it at each moment of the match?" into SVG animation. A film says which moment is
// on screen when, so a drawing is written once, and is right in slow motion and freeze frames too.
import markup
import ./ground { Spot }

// A stretch of the film, in milliseconds.
pub data Span { start: Int, end: Int }

// Two beats at the same time are a cut.
data Beat { at: Int, moment: Int }

pub type Film { beats: List<Beat> = [], pub readonly length: Int = 0 }

pub fn Film.new() -> Film { Film {} }

// Adds a shot that plays the match between these moments.
pub fn Film.roll(edit self, from: Int, to: Int, ms_per_moment: Int) -> Span {
  require from <= to

  start = @length
  for moment in from..=to {
    @length = start + (moment - from) * ms_per_moment
    @beats.push(Beat { at: @length, moment })
  }

  Span { start, end: @length }
}

// Adds a freeze frame.
pub fn Film.hold(edit self, moment: Int, ms: Int) -> Span {
  start = @length
  @length += ms
  @beats.append([Beat { at: start, moment }, Beat { at: @length, moment }])
  Span { start, end: @length }
}

// When this moment is first on screen.
pub fn Film.time_of(self, moment: Int) -> Int {
  @beats.first_where(beat => beat.moment == moment)?.at else panic("every moment is filmed")
}

// The moment that's on screen at this time.
pub fn Film.moment_at(self, time: Int) -> Int {
  @beats.last_where(beat => beat.at <= time)?.moment else panic("the film starts at 0")
}

pub data Key { at: Int, x: Int, y: Int = 0 }

pub table Effect | glides: Bool {
  show           | false
  glide          | true
  jump           | false
  turn           | true
  flip           | false
  zoom           | true
}

fn Effect.value(self, key: Key) -> Text {
  match self {
    :show => if key.x == 1 { "inline" } else { "none" }
    :glide | :jump | :flip => "{key.x} {key.y}"
    :turn => "{key.x}"
    :zoom => "{F64(key.x) / 100.0}"
  }
}

table transform_of(effect: Effect) -> Str? {
  :show           => none
  :glide or :jump => "translate"
  :turn           => "rotate"
  :flip or :zoom  => "scale"
}

// Leaves out the keys that the viewer would fill in by itself.
fn thinned(keys: [Key], glides: Bool) -> List<Key> {
  var kept = List<Key>()
  for key in keys {
    if kept.last() is some(last) {
      if key == last or (not glides and (key.x, key.y) == (last.x, last.y)) { continue }
      if glides and kept.size >= 2 and is_between(kept[kept.size - 2], last, key) { _ = kept.pop() }
    }

    kept.push(key)
  }

  kept
}

fn is_between(a: Key, b: Key, c: Key) -> Bool {
  (first, second) = (b.at - a.at, c.at - b.at)
  first > 0
    and second > 0
    and (b.x - a.x) * second == (c.x - b.x) * first
    and (b.y - a.y) * second == (c.y - b.y) * first
}

// The keys have to begin at 0, and to glide, they have to end with the film.
pub fn Film.animate(self, effect: Effect, keys: [Key], content: Html) -> Html {
  kept = thinned(keys, effect.glides)
  first = effect.value(kept[0])
  is_still = kept.all(key => effect.value(key) == first)
  if effect == :show and is_still {
    return if kept[0].x == 1 { content } else { "" }
  }

  motion: Html = if is_still { "" } else { @animation_element(effect, kept) }
  match transform_of(effect) {
    some(transform) => "<g transform='{transform}({first})'>{motion}{content}</g>\n"
    none if kept[0].x == 1 => "<g>{motion}{content}</g>\n"
    none => "<g display='none'>{motion}{content}</g>\n"
  }
}

// Html takes no data in an animation's attributes, so this one element is written as text. Only
// numbers and this module's own words go into it.
fn Film.animation_element(self, effect: Effect, keys: [Key]) -> Html {
  opening = match transform_of(effect) {
    some(transform) => "animateTransform attributeName='transform' type='{transform}'"
    none => "animate attributeName='display'"
  }

  values = keys.map(key => effect.value(key)).join(";")
  times = keys.map(key => "{F64(key.at * 1_000_000 / @length) / 1_000_000.0}").join(";")
  mode = if effect.glides { "linear" } else { "discrete" }
  markup.any_html(
    "<{opening} calcMode='{mode}' dur='{@length}ms' repeatCount='indefinite' values='{values}' "
      + "keyTimes='{times}'/>"
  )
}

// `place` and the like are asked about each moment of the match.
pub fn Film.placed(self, effect: Effect, content: Html, place: fn(Int) -> Spot) -> Html {
  keys = @beats.map(beat => {
    spot = place(beat.moment)
    Key { at: beat.at, x: spot.x, y: spot.y }
  })

  @animate(effect, keys, content)
}

pub fn Film.turned(self, content: Html, degrees: fn(Int) -> Int) -> Html {
  @placed(:turn, content, moment => Spot { x: degrees(moment), y: 0 })
}

pub fn Film.shown(self, content: Html, is_shown: fn(Int) -> Bool) -> Html {
  @placed(:show, content, moment => Spot { x: if is_shown(moment) { 1 } else { 0 }, y: 0 })
}

// Shows something for one stretch of the film, whatever the match is doing.
pub fn Film.during(self, span: Span, content: Html) -> Html {
  var keys: List<Key> = if span.start > 0 { [Key { at: 0, x: 0 }] } else { [] }
  keys.append([Key { at: span.start, x: 1 }, Key { at: span.end, x: 0 }])
  @animate(:show, keys, content)
}
