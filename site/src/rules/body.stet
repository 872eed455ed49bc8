// The monster's shape as he stands still. Each part is a tilted oval that swings about a pivot.
import ./geometry { Frame, Vector, from_angle, is_on_stage, xy }

// The parts are listed from back to front. Left and right are as the child sees them.
pub table Part | label: Str  | center: Vector     | radii: Vector    | tilt: F64 | pivot: Vector {
  left_leg     | "Left leg"  | xy(-112.0, -122.0) | xy(76.0, 62.0)   | 0.0       | xy(-90.0, -210.0)
  right_leg    | "Right leg" | xy(112.0, -122.0)  | xy(76.0, 62.0)   | 0.0       | xy(90.0, -210.0)
  tummy        | "Tummy"     | xy(0.0, -335.0)    | xy(222.0, 200.0) | 0.0       | xy(0.0, -470.0)
  left_arm     | "Left arm"  | xy(-268.0, -372.0) | xy(52.0, 142.0)  | 0.46      | xy(-205.0, -465.0)
  right_arm    | "Right arm" | xy(268.0, -372.0)  | xy(52.0, 142.0)  | -0.46     | xy(205.0, -465.0)
  head         | "Head"      | xy(0.0, -598.0)    | xy(184.0, 152.0) | 0.0       | xy(0.0, -500.0)
}

// No fur grows on his face.
pub const face_center = xy(0.0, -578.0)
pub const face_radii = xy(140.0, 100.0)

// His face goes on a little way under the roots of his mane.
pub const face_outline = face_radii + 10.0

// These two take a point of his head.
pub fn is_on_face(point: Vector) -> Bool { ((point - face_center) / face_outline).length() <= 1.0 }

pub fn is_in_beard(point: Vector) -> Bool { point.x.abs() < 100.0 and point.y > -490.0 }

// The underside of his tummy is too warm to stay wet.
pub fn is_warm_spot(point: Vector) -> Bool { point.x.abs() < 85.0 and point.y > -285.0 }

// Where a point is on the part, scaled so that the part's outline is a circle of radius 1.
pub fn Part.relative(self, point: Vector) -> Vector {
  (point - @center).rotate(from_angle(-@tilt)) / @radii
}

// For a point on the stage, use `Pose.covers`, since he moves.
pub fn Part.covers(self, point: Vector) -> Bool { @relative(point).length_squared() <= 1.0 }

// Points away from the middle of the part. Its length grows from 0 there to 1 at the outline.
pub fn Part.slope(self, point: Vector) -> Vector {
  relative = @relative(point)
  (relative / @radii).normalize_or_zero().rotate(from_angle(@tilt)) * relative.length()
}

// Where each part is on the stage.
pub type Pose { frames: List<Frame> }
  claim @frames.size == Part.all.size and every frame in @frames { is_on_stage(frame) }

pub fn Pose.new(frame_of: fn(Part) -> Frame) -> Pose { Pose { frames: Part.all.map(frame_of) } }

pub fn Pose.still() -> Pose { Pose(_ => Frame {}) }

pub fn Pose.frame(self, part: Part) -> Frame { @frames[Int(part)] }

pub fn Pose.covers(self, part: Part, point: Vector) -> Bool {
  part.covers(@frame(part).place_back(point))
}

expect Part.head.covers(face_center) and not Part.tummy.covers(face_center)
expect Part.left_arm.covers(xy(-330.0, -270.0)) and not Part.left_arm.covers(xy(-206.0, -270.0))
expect (Part.head.slope(xy(0.0, -674.0)) - xy(0.0, -0.5)).length() < 1e-9
