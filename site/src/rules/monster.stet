// The monster, whose movements swing his coat, crack its ice and fling off its snow.
import ./body { Pose }
import ./bounce { Bounce, Leap }
import ./coat { Coat }
import ./geometry { Vector }
import ./posture { Posture }
import ./shake { Shake }
import ./shedding { Shed, crack_ice, fling }

pub type Monster {
  pub coat: Coat,
  pub bounce: Bounce = Bounce(),
  pub readonly shake: Shake = Shake(),
  pub readonly posture: Posture = Posture(),
  pub readonly pose: Pose = Pose.still(),
}

pub data Outcome { landing: Leap?, shed: List<Shed> }

pub fn Monster.new(take coat: Coat) -> Monster { Monster { coat } }

// Moves on by one tick.
pub fn Monster.advance(edit self, wind_at: fn(Vector) -> Vector) -> Outcome {
  var shed = List<Shed>()
  landing = @bounce.advance()
  if landing is some(leap) { shed += crack_ice(edit @coat, leap.crack) }

  @shake.advance(@coat)
  if @shake.stage is :shaking(part, ticks_left) { shed += fling(edit @coat, part, ticks_left) }

  @posture.advance(@shake.stage, @bounce)
  @pose = @posture.pose(@bounce)
  @coat.sway(@pose, root => wind_at(root.at) + @posture.bristle(root))
  Outcome { landing, shed }
}
