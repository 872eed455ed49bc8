// Shorthand for the canvas's own drawing calls.
import browser
import math { tau }
import ../rules/geometry { Frame, Vector, xy }

pub type Pen = CanvasRenderingContext2D

// A pen on a new canvas that isn't on the page.
pub fn new_pen(size: Vector) -> Pen {
  canvas = document.create_element("canvas")
  canvas.width = size.x.ceil().to_int_clamped(low: 1)
  canvas.height = size.y.ceil().to_int_clamped(low: 1)
  canvas.get_context("2d") else panic("a new canvas has a 2D context")
}

pub fn set_frame(pen: Pen, frame: Frame) {
  Frame { across, down, origin } = frame
  pen.set_transform(across.x, across.y, down.x, down.y, origin.x, origin.y)
}

pub fn hsl(hue: F64, saturation: F64, lightness: F64) -> Text {
  "hsl({hue.to_fixed(0)} {saturation.to_fixed(0)}% {lightness.to_fixed(0)}%)"
}

// Draws in a frame's coordinates, and then puts the pen back as it was.
pub fn within(pen: Pen, frame: Frame, draw: fn()) {
  Frame { across, down, origin } = frame
  pen.save()
  pen.transform(across.x, across.y, down.x, down.y, origin.x, origin.y)
  draw()
  pen.restore()
}

// Draws something on the right, and its reflection on the left.
pub fn mirrored(pen: Pen, draw: fn()) {
  for side in [-1.0, 1.0] { within(pen, Frame { across: xy(side, 0.0) }, draw) }
}

// Adds a circle to the current path.
pub fn add_circle(pen: Pen, center: Vector, radius: F64) {
  pen.move_to(center.x + radius, center.y)
  pen.arc(center.x, center.y, radius, 0, tau)
}

pub fn fill_circle(pen: Pen, color: Str, center: Vector, radius: F64) {
  fill_oval(pen, color, center, radius, radius)
}

pub fn fill_oval(pen: Pen, color: Str, center: Vector, across: F64, down: F64, tilt: F64 = 0.0) {
  pen.fill_style = color
  pen.begin_path()
  pen.ellipse(center.x, center.y, across, down, tilt, 0, tau)
  pen.fill()
}

// An outline is written as an SVG path is.
pub fn fill_shape(pen: Pen, color: Str, outline: Str) {
  pen.fill_style = color
  pen.fill(Path2D(outline))
}

pub fn stroke_shape(pen: Pen, color: Str, width: F64, outline: Str) {
  pen.stroke_style = color
  pen.line_width = width
  pen.line_cap = :round
  pen.line_join = :round
  pen.stroke(Path2D(outline))
}
