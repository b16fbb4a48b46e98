// Pans and zooms over the stage, which is the sky, the houses and the gardens.
import markup
import ./film { Film, Key }
import ./ground { Spot }
import ./scenery

pub const stage_height = scenery.sky_height + ground.garden_depth

const closest_zoom = 220
const move_time = 700

// The stage is scaled by `zoom` percent, and then shifted.
pub data Framing { x: Int = 0, y: Int = 0, zoom: Int = 100 }

// Returns the closest framing that has room for people at all these spots, and stays on the stage.
pub fn framing(spots: [Spot], stage_width: Int) -> Framing {
  require spots.size > 0

  var low = spots[0], high = spots[0]
  for spot in spots {
    low = Spot { x: min(low.x, spot.x), y: min(low.y, spot.y) }
    high = Spot { x: max(high.x, spot.x), y: max(high.y, spot.y) }
  }

  fit = min(stage_width * 100 / (high.x - low.x + 200), stage_height * 100 / (high.y - low.y + 180))
  zoom = fit.clamp(100, closest_zoom)
  middle = Spot { x: (low.x + high.x) / 2, y: scenery.sky_height + (low.y + high.y) / 2 - 50 }
  Framing { x: shift(middle.x, stage_width, zoom), y: shift(middle.y, stage_height, zoom), zoom }
}

fn shift(middle: Int, size: Int, zoom: Int) -> Int {
  (size / 2 - middle * zoom / 100).clamp(size - size * zoom / 100, 0)
}

pub type Camera { marks: List<(Int, Framing)> }

pub fn Camera.new() -> Camera { Camera { marks: [(0, Framing {})] } }

fn Camera.latest(self) -> Framing { @marks[@marks.size - 1].1 }

// The move begins at this time in the film, and has to be over before the next.
pub fn Camera.move(edit self, at: Int, to: Framing) {
  require at >= @marks[@marks.size - 1].0

  @marks.append([(at, @latest()), (at + move_time, to)])
}

pub fn Camera.shoot(self, reel: Film, stage: Html) -> Html {
  marks = @marks + [(reel.length, @latest())]
  zoomed = reel.animate(:zoom, marks.map(((at, view)) => Key { at, x: view.zoom }), stage)
  reel.animate(:glide, marks.map(((at, view)) => Key { at, x: view.x, y: view.y }), zoomed)
}
