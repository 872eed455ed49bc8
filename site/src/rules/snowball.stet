// Snowballs, which a child throws from in front of the stage.
import ./body { Pose, is_in_beard, is_on_face }
import ./coat { Coat, is_snowed_on }
import ./geometry { Vector, xy }

pub const snowball_snow = 5_000
const flight_ticks = 16
const splat_radius = 58.0

pub data Snowball { target: Vector, ticks_flown: Int = 0 }

// This runs from 0 as it's thrown to 1 as it lands.
pub fn Snowball.progress(self) -> F64 { F64(@ticks_flown) / F64(flight_ticks) }

pub fn Snowball.has_landed(self) -> Bool { @ticks_flown >= flight_ticks }

pub fn Snowball.at(self) -> Vector {
  progress = @progress()
  xy(@target.x * 0.4, 200.0).mix(@target, progress) - xy(0.0, 700.0 * progress * (1.0 - progress))
}

// Shares its snow among the strands that it hit, and returns false if there were none. No fur grows
// on his face, so from there it slides into his beard.
pub fn Snowball.splat(self, edit coat: Coat, pose: Pose) -> Bool {
  claim is_snowed_on(old coat, coat, snowball_snow)

  slides = is_on_face(pose.frame(:head).place_back(@target))
  var hit = List<Int>()
  for i, strand in coat.strands {
    is_hit = if slides {
      strand.root.part == :head and is_in_beard(strand.root.at)
    } else {
      (strand.base() - @target).length() <= splat_radius
    }

    if is_hit { hit.push(i) }
  }

  for done, strand in hit {
    invariant is_snowed_on(old coat, coat, done * (snowball_snow / max(hit.size, 1)))

    coat.moisture[strand].snow += snowball_snow / hit.size
  }

  not hit.is_empty()
}
