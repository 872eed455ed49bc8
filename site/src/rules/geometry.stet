// Points, directions and frames on the stage. The origin is on the ground between the monster's
// feet, and y points down.
import math { pi, tau }
import vectors { Vec2 }

pub type Vector = Vec2<F64>

pub fn xy(x: F64, y: F64) -> Vector { Vec2 { x, y } }

// This changes no sine or cosine. It's here because the prover doesn't know their range.
pub fn as_sine(value: F64) -> F64 {
  claim result.abs() <= 1.0
  claim if value.abs() <= 1.0 { result == value }

  value.max_ignoring_nan(-1.0).min_ignoring_nan(1.0)
}

pub fn from_angle(angle: F64) -> Vector {
  claim is_within(result, 1.0)

  xy(as_sine(angle.cos()), as_sine(angle.sin()))
}

pub fn angle_of(vector: Vector) -> F64 { vector.y.atan2(vector.x) }

pub fn mix(from: F64, to: F64, share: F64) -> F64 { from + (to - from) * share }

// Turns one angle part of the way to another, by the shorter way round.
pub fn mix_angles(from: F64, to: F64, share: F64) -> F64 {
  from + ((to - from + pi).floor_mod(tau) - pi) * share
}

pub fn distance_to_segment(point: Vector, from: Vector, to: Vector) -> F64 {
  along = to - from
  if along.length_squared() == 0.0 { return (point - from).length() }
  share = ((point - from).dot(along) / along.length_squared()).clamp(0.0, 1.0)
  (point - from - along * share).length()
}

// A vector whose length is 1, apart from rounding.
pub type Direction { pub readonly x: F64, pub readonly y: F64 }
  claim (@x * @x + @y * @y - 1.0).abs() <= 1e-12
  claim @x.abs() <= 1.001 and @y.abs() <= 1.001

pub fn Direction.down() -> Direction { Direction { x: 0.0, y: 1.0 } }

// Returns none for a vector that's too short or too long to measure well, or isn't a number.
pub fn Direction.along(vector: Vector) -> Direction? {
  (x, y) = (vector.x, vector.y)
  if not (x.abs() <= 1e6 and y.abs() <= 1e6) { return none }
  length = (x * x + y * y).sqrt()
  if length < 1e-6 { return none }
  Direction { x: x / length, y: y / length }
}

// Whether two points are this far apart, give or take rounding.
pub spec fn are_apart(a: Vector, b: Vector, distance: F64) -> Bool {
  ((b.x - a.x) * (b.x - a.x) + (b.y - a.y) * (b.y - a.y) - distance * distance).abs() <= 1e-6
}

pub spec fn is_within(point: Vector, limit: F64) -> Bool {
  point.x.abs() <= limit and point.y.abs() <= limit
}

pub fn Direction.step_from(self, start: Vector, distance: F64) -> Vector {
  claim if is_within(start, 1e5) and 0.0 <= distance <= 100.0 { are_apart(start, result, distance) }

  (across, down) = (@x * distance, @y * distance)
  end = xy(start.x + across, start.y + down)
  prove if is_within(start, 1e5) and 0.0 <= distance <= 100.0 {
    are_apart(start, end, distance)
  } by {
    rounding_keeps_length(across, down, end.x - start.x, end.y - start.y, distance)
  }

  end
}

proof fn rounding_keeps_length(x: F64, y: F64, rounded_x: F64, rounded_y: F64, length: F64) {
  require x.abs() <= 101.0, y.abs() <= 101.0, 0.0 <= length <= 100.0
  require (x * x + y * y - length * length).abs() <= 1e-7
  require (rounded_x - x).abs() <= 1e-10, (rounded_y - y).abs() <= 1e-10
  claim (rounded_x * rounded_x + rounded_y * rounded_y - length * length).abs() <= 1e-6
}

// Carries points from where they are when the monster stands still to where they are now.
pub data Frame {
  across: Vector = xy(1.0, 0.0),
  down: Vector = xy(0.0, 1.0),
  origin: Vector = xy(0.0, 0.0),
}

// Whether a frame stays where rounding is too small to matter. His are far inside these limits.
pub spec fn is_on_stage(frame: Frame) -> Bool { is_bounded(frame, 20.0, 4e4) }

pub spec fn is_bounded(frame: Frame, scale: F64, shift: F64) -> Bool {
  is_within(frame.across, scale) and is_within(frame.down, scale) and is_within(frame.origin, shift)
}

pub fn Frame.turning_about(pivot: Vector, angle: F64) -> Frame {
  claim if is_within(pivot, 600.0) { is_bounded(result, 1.0, 2e3) }

  across = from_angle(angle)
  Frame { across, down: across.perpendicular(), origin: pivot - pivot.rotate(across) }
}

pub fn Frame.turn(self, vector: Vector) -> Vector {
  xy(@across.x * vector.x + @down.x * vector.y, @across.y * vector.x + @down.y * vector.y)
}

pub fn Frame.place(self, point: Vector) -> Vector { @origin + @turn(point) }

// These two undo `turn` and `place`.
pub fn Frame.turn_back(self, vector: Vector) -> Vector {
  xy(vector.cross(@down), @across.cross(vector)) / @across.cross(@down)
}

pub fn Frame.place_back(self, point: Vector) -> Vector { @turn_back(point - @origin) }

// The frame that applies this one and then `outer`.
pub fn Frame.then(self, outer: Frame) -> Frame {
  claim if is_bounded(self, 1.0, 2e3) and is_bounded(outer, 6.0, 1e3) { is_on_stage(result) }

  Frame { across: outer.turn(@across), down: outer.turn(@down), origin: outer.place(@origin) }
}
