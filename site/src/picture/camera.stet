// Fits the monster into a window of any shape, and leaves room for the buttons and gauges.
import ../rules/geometry { Frame, Vector, xy }

// How much of the stage has to show, and how much of that is below the ground.
const stage_width = 860.0
const stage_height = 920.0
const footroom = 20.0

// These are in the window's pixels.
const toolbar_height = 112.0
const header_height = 170.0

// `headroom` is how much of the stage shows between the ground and whatever is above him.
pub data Camera { size: Vector, scale: F64, origin: Vector, headroom: F64 }

pub fn Camera.new(width: F64, height: F64) -> Camera {
  // As in style.css, a tall window has its gauges above him, and a short one its buttons beside
  // him.
  is_tall = width <= height * 1.2
  above = if is_tall { header_height } else { 0.0 }
  below = if height <= 500.0 and not is_tall { 16.0 } else { toolbar_height }
  room = height - above - below
  scale = max(min(width / stage_width, room / stage_height), 0.05)
  spare = max(room - stage_height * scale, 0.0)
  Camera {
    size: xy(width, height),
    scale,
    origin: xy(width / 2.0, height - below - spare * 0.25 - footroom * scale),
    headroom: stage_height - footroom + spare * 0.75 / scale,
  }
}

// From the stage to a canvas that has `sharpness` pixels to each of the window's.
pub fn Camera.view(self, sharpness: F64) -> Frame {
  zoom = @scale * sharpness
  Frame { across: xy(zoom, 0.0), down: xy(0.0, zoom), origin: @origin * sharpness }
}

pub fn Camera.on_stage(self, pixel: Vector) -> Vector { (pixel - @origin) / @scale }

pub fn Camera.top_left(self) -> Vector { @on_stage(xy(0.0, 0.0)) }

pub fn Camera.bottom_right(self) -> Vector { @on_stage(@size) }
