// Shorthand for the canvas's own drawing calls.
import browser
import math { tau }
import ../rules/geometry { Frame, Vector, xy }
import ../tools { Shape, outline_color, outline_width }

pub type Pen = CanvasRenderingContext2D

// A pen on a new canvas that isn't on the page.
pub fn new_pen() -> Pen {
  document.create_element("canvas").get_context("2d") else panic("a new canvas has a 2D context")
}

// Setting a canvas's size is slow, even if that hasn't changed.
pub fn resize(pen: Pen, size: Vector) {
  canvas = pen.canvas
  (width, height) = (size.x.to_int_clamped(low: 1), size.y.to_int_clamped(low: 1))
  if canvas.width != width { canvas.width = width }
  if canvas.height != height { canvas.height = height }
}

pub fn set_frame(pen: Pen, frame: Frame) {
  Frame { across, down, origin } = frame
  pen.set_transform(across.x, across.y, down.x, down.y, origin.x, origin.y)
}

pub fn hsl(hue: F64, saturation: F64, lightness: F64) -> Text {
  "hsl({hue.to_fixed(0)} {saturation.to_fixed(0)}% {lightness.to_fixed(0)}%)"
}

// Draws in a frame's coordinates, and then puts the pen back as it was.
pub fn within(pen: Pen, frame: Frame, draw: fn()) {
  Frame { across, down, origin } = frame
  pen.save()
  pen.transform(across.x, across.y, down.x, down.y, origin.x, origin.y)
  draw()
  pen.restore()
}

pub fn placed(pen: Pen, at: Vector, scale: F64, draw: fn()) {
  within(pen, Frame { across: xy(scale, 0.0), down: xy(0.0, scale), origin: at }, draw)
}

// Draws something on the right, and its reflection on the left.
pub fn mirrored(pen: Pen, draw: fn()) {
  for side in [-1.0, 1.0] { within(pen, Frame { across: xy(side, 0.0) }, draw) }
}

pub fn fill_circle(pen: Pen, color: Str, center: Vector, radius: F64) {
  fill_oval(pen, color, center, radius, radius)
}

pub fn fill_oval(pen: Pen, color: Str, center: Vector, across: F64, down: F64, tilt: F64 = 0.0) {
  pen.fill_style = color
  pen.begin_path()
  pen.ellipse(center.x, center.y, across, down, tilt, 0, tau)
  pen.fill()
}

pub fn fill_polygon(pen: Pen, color: Str, corners: [Vector]) {
  pen.fill_style = color
  pen.begin_path()
  for corner in corners { pen.line_to(corner.x, corner.y) }
  pen.fill()
}

// An outline is written as an SVG path is.
pub fn fill_shape(pen: Pen, color: Str, outline: Str) {
  pen.fill_style = color
  pen.fill(Path2D(outline))
}

pub fn stroke_shape(pen: Pen, color: Str, width: F64, outline: Str) {
  pen.stroke_style = color
  pen.line_width = width
  pen.line_cap = :round
  pen.line_join = :round
  pen.stroke(Path2D(outline))
}

pub fn draw_picture(pen: Pen, shapes: [Shape]) {
  for shape in shapes {
    fill_shape(pen, shape.color, shape.outline)
    stroke_shape(pen, outline_color, outline_width, shape.outline)
  }
}

// A number from 0 to 1 that looks random, but is always the same for one thing and one quality of
// it.
pub fn noise(thing: Int, quality: Int) -> F64 {
  ((F64(thing) * 12.9898 + F64(quality) * 78.233).sin() * 43758.5453).floor_mod(1.0)
}
