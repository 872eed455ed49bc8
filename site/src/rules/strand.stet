// One simulated strand: a chain of three stiff links that hangs from a root in the skin.
//
// A strand doesn't store where its joints are. It stores which way each link points, and the joints
// are worked out from the root and the length. So no force can stretch it or pull it out.
import ./body { Part, Pose }
import ./geometry {
  Direction, Frame, Vector, angle_of, are_apart, from_angle, is_on_stage, is_within, mix,
  mix_angles, xy,
}

// How strongly each link springs back to the way that it lies, from the root to the tip.
const stiffness = [0.24, 0.1, 0.05]

// How strongly each joint is drawn to the spine of its lock.
const cling = [0.03, 0.12, 0.3]

// These are for one tick.
const gravity = 0.16
const damping = 0.84

// `at` is a point on the monster as he stands still.
pub data Root { part: Part, at: Vector }

// The way that a strand lies when it's left alone: the angle at its root, and the bend at each
// joint.
pub data Lie { angle: F64, curl: F64 = 0.0 }

// A strand's joints on the stage.
pub data Curve { root: Vector, inner: Vector, outer: Vector, tip: Vector }

// The line down the middle of a lock, which its strands cling to, and the way that they lie
// together. If each kept to its own way, they would pull the lock open.
pub data Spine { tip: Vector, heading: Vector, lie: Lie }

// Where on the spine a link's end belongs. That's always ahead of its start, or a link that had
// been folded back would be held there.
fn Spine.place_for(self, start: Vector, end: Vector) -> Vector {
  @tip + @heading * ((start - @tip).dot(@heading) + (end - start).dot(@heading).abs())
}

pub data Forces {
  wind: Vector = xy(0.0, 0.0),
  // This is 1 for dry fur, and more under snow, water or ice.
  weight: F64 = 1.0,
  // A loose strand has none.
  spine: Spine? = none,
}

pub type Strand {
  pub readonly root: Root,
  pub readonly length: F64,
  pub readonly lie: Lie,
  pub readonly skin: Frame = Frame {},
  links: [Direction; 3],
  velocities: [Vector; 3] = [xy(0.0, 0.0); 3],
}
  // These limits keep rounding from changing its length. The monster is about 800 tall.
  claim is_within(@root.at, 1e3) and 1.0 <= @length <= 200.0 and is_on_stage(@skin)
  claim every method {
    identical(@root, old @root) and identical(@length, old @length)
  }
  claim every method except [stroke, restore] { identical(@lie, old @lie) }

pub fn Strand.new(root: Root, length: F64, lie: Lie) -> Strand {
  proved require is_within(root.at, 1e3), 1.0 <= length <= 200.0

  direction = Direction.along(from_angle(lie.angle)) else Direction.down()
  Strand { root, length, lie, links: [direction; 3] }
}

// Where its root is on the stage.
pub fn Strand.base(self) -> Vector { @skin.place(@root.at) }

// Whether its root is where the pose has carried its own part.
pub spec fn is_rooted(strand: Strand, pose: Pose) -> Bool {
  identical(strand.skin, pose.frame(strand.root.part))
}

pub fn Strand.curve(self) -> Curve {
  claim identical(result.root, @skin.place(@root.at))

  claim are_apart(result.root, result.inner, @length / 3.0)
    and are_apart(result.inner, result.outer, @length / 3.0)
    and are_apart(result.outer, result.tip, @length / 3.0)

  link_length = @length / 3.0
  root = @base()
  prove is_within(root, 9e4)
  inner = @links[0].step_from(root, link_length)
  outer = @links[1].step_from(inner, link_length)
  Curve { root, inner, outer, tip: @links[2].step_from(outer, link_length) }
}

// How far the tip moved in the last tick.
pub fn Strand.tip_velocity(self) -> Vector { @velocities[2] }

// Changes how the strand lies, by `share` of the way to `lie`. Only `restore` undoes that, so the
// strand remembers the stroke. The angle is given as the child sees it, and is kept as it is on
// the skin, however that has been turned.
pub fn Strand.stroke(edit self, lie: Lie, share: F64) {
  // Even adding nothing would turn -0 into 0, and Oops would count that as a stroke.
  if share == 0.0 { return }
  on_skin = angle_of(@skin.turn_back(from_angle(lie.angle)))
  @lie = Lie {
    angle: mix_angles(@lie.angle, on_skin, share),
    curl: mix(@lie.curl, lie.curl, share),
  }
}

// Gives it a way that it lay before, here or in another tab. It springs there by itself.
pub fn Strand.restore(edit self, lie: Lie) { @lie = lie }

pub fn Strand.flick(edit self, velocity: Vector) {
  for edit joint_velocity in @velocities { joint_velocity = joint_velocity.mix(velocity, 0.5) }
}

// Moves the strand on by one tick, in which its part of the body has moved to `skin`. Each joint
// goes where its forces would take it, and its link then points at that place.
pub fn Strand.sway(edit self, skin: Frame, forces: Forces) {
  proved require is_on_stage(skin)
  claim identical(@skin, skin) and identical(@lie, old @lie)

  link_length = @length / 3.0
  push = forces.wind + xy(0.0, gravity * forces.weight)
  lie = forces.spine?.lie else @lie
  bend = from_angle(lie.curl)
  var resting = from_angle(lie.angle) * link_length
  var was = @base()
  var parent = skin.place(@root.at)
  for link in 0..3 {
    was = @links[link].step_from(was, link_length)
    spring = (parent + skin.turn(resting) - was) * stiffness[link]
    var wanted = was + @velocities[link] * damping + push + spring
    if forces.spine is some(spine) { wanted += (spine.place_for(parent, was) - was) * cling[link] }
    if Direction.along(wanted - parent) is some(direction) { @links[link] = direction }
    parent = @links[link].step_from(parent, link_length)
    @velocities[link] = parent - was
    resting = resting.rotate(bend)
  }

  @skin = skin
}
