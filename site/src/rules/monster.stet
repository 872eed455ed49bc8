// The monster, whose movements swing his coat, crack its ice and fling off its snow.
import ./body { Pose }
import ./bounce { Bounce, Leap }
import ./coat { Coat, specks_on }
import ./geometry { Vector }
import ./posture { Posture }
import ./shake {
  Shake, is_set_off_by_load, runs_its_course, spares_bare_parts, takes_snowiest_next,
}
import ./shedding { Shed, crack_ice, fling, specks_in }

pub type Monster {
  pub coat: Coat,
  pub bounce: Bounce = Bounce(),
  pub readonly shake: Shake = Shake(),
  pub readonly posture: Posture = Posture(),
  pub readonly pose: Pose = Pose.still(),
}

pub data Outcome { landing: Leap?, shed: List<Shed> }

pub fn Monster.new(take coat: Coat) -> Monster { Monster { coat } }

// Moves on by one tick.
pub fn Monster.advance(edit self, wind_at: fn(Vector) -> Vector) -> Outcome {
  claim is_set_off_by_load(old @shake, @shake, old @coat)
  claim takes_snowiest_next(old @shake, @shake, old @coat)
  claim spares_bare_parts(old @shake, @shake, old @coat)
  claim runs_its_course(old @shake, @shake, old @coat)
  claim specks_on(@coat) + specks_in(result.shed) == specks_on(old @coat)

  @shake.advance(@coat)
  landing = @bounce.advance()

  var shed = List<Shed>()
  if landing is some(leap) { shed += crack_ice(edit @coat, leap.crack) }
  if @shake.stage is :shaking(part, ticks_left) { shed += fling(edit @coat, part, ticks_left) }

  @posture.advance(@shake.stage, @bounce)
  @pose = @posture.pose(@bounce)
  @coat.sway(@pose, root => {
    skin = @pose.frame(root.part)
    wind_at(skin.place(root.at)) + skin.turn(@posture.bristle(root))
  })

  Outcome { landing, shed }
}
