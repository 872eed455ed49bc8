// How he holds himself: breathing, leaning, and thrashing the part that he's shaking.
import ./body { Part, Pose }
import ./bounce { Bounce }
import ./geometry { Frame, Vector, as_sine, is_within, mix, xy }
import ./shake { Stage }
import ./strand { Root }

// Each of these eases toward what he's doing, so that he never jerks from one pose to another.
pub type Posture {
  ticks: F64 = 0.0,
  // How hard he's shaking each part, and how tightly he's wound up, from 0 to 1.
  vigor: List<F64>,
  pub readonly tension: F64 = 0.0,
  arm_lift: F64 = 0.0,
}
  claim @vigor.size == Part.all.size and every vigor in @vigor { vigor.abs() <= 1.001 }
  claim @tension.abs() <= 1.001

pub fn Posture.new() -> Posture { Posture { vigor: Part.all.map(_ => 0.0) } }

pub fn Posture.advance(edit self, stage: Stage, bounce: Bounce) {
  @ticks += 1.0
  for part in Part.all {
    invariant @vigor.size == Part.all.size and every vigor in @vigor { vigor.abs() <= 1.001 }

    is_shaken = stage is :shaking(shaken, _) and shaken == part
    @vigor[Int(part)] = mix(@vigor[Int(part)], if is_shaken { 1.0 } else { 0.0 }, 0.13)
  }

  @tension = mix(@tension, if stage is :winding_up(_) { 1.0 } else { 0.0 }, 0.07)
  @arm_lift = mix(@arm_lift, bounce.height * 0.006 - @tension * 0.2, 0.2)
}

// How hard he's shaking any part of himself, from 0 to 1.
pub fn Posture.frenzy(self) -> F64 {
  claim result.abs() <= 7.0

  @vigor.sum()
}

// The fur of a shaken part is thrown outward.
pub fn Posture.bristle(self, root: Root) -> Vector {
  vigor = @vigor[Int(root.part)]
  if vigor < 0.01 { xy(0.0, 0.0) } else { root.part.slope(root.at) * (vigor * 9.0) }
}

// How far above the ground his horns may be. It allows for the whole swing of his head, so that a
// view that follows it doesn't judder as he shakes.
pub fn Posture.reach(self, bounce: Bounce) -> F64 {
  mix(850.0, 890.0, @vigor[Int(Part.head)]) * (1.0 - bounce.squash) + bounce.height
}

pub fn Posture.pose(self, bounce: Bounce) -> Pose {
  squash = bounce.squash + @tension * 0.07 + @wave(0.03) * 0.008
  lean = @wave(0.017) * 0.008
    + @wave(1.5) * @tension * 0.008
    + @thrash() * (@frenzy() * 0.025 + @vigor[Int(Part.tummy)] * 0.05)
  body = Frame {
    across: xy(1.0 + squash * 0.7, 0.0),
    down: xy(-lean, 1.0 - squash),
    origin: xy(0.0, -bounce.height),
  }

  prove squash.abs() <= 4.1
  prove lean.abs() <= 1.0
  prove is_within(body.across, 6.0) and is_within(body.down, 6.0) and is_within(body.origin, 1e3)
  Pose(part => Frame.turning_about(part.pivot, @swing(part)).then(body))
}

// How far a part has turned about its pivot. A limb is held out to the side to be shaken.
fn Posture.swing(self, part: Part) -> F64 {
  vigor = @vigor[Int(part)]
  outward = -part.center.x.sign()
  match part {
    :head => @wave(0.013) * 0.035 + @thrash() * vigor * 0.36
    :tummy => -@thrash() * vigor * 0.2
    :left_leg | :right_leg => outward * vigor * (0.6 + @thrash() * 0.3)
    :left_arm | :right_arm =>
      outward * (@wave(0.03) * 0.025 + @arm_lift + vigor * (0.7 + @thrash() * 0.36))
  }
}

fn Posture.thrash(self) -> F64 { @wave(0.33) }

fn Posture.wave(self, radians_per_tick: F64) -> F64 {
  as_sine((@ticks * radians_per_tick).sin_full_range())
}
