// Snowballs, which a child throws from in front of the stage.
import ./coat { Coat, is_snowed_on }
import ./geometry { Vector, xy }

pub const snowball_snow = 5_000
const flight_ticks = 16
const splat_radius = 58.0

pub data Snowball { target: Vector, ticks_flown: Int = 0 }

// This runs from 0 as it's thrown to 1 as it lands.
pub fn Snowball.progress(self) -> F64 { F64(@ticks_flown) / F64(flight_ticks) }

pub fn Snowball.has_landed(self) -> Bool { @ticks_flown >= flight_ticks }

pub fn Snowball.at(self) -> Vector {
  progress = @progress()
  xy(@target.x * 0.4, 200.0).mix(@target, progress) - xy(0.0, 700.0 * progress * (1.0 - progress))
}

// Shares its snow among the strands that it hit, and returns false if there were none.
pub fn Snowball.splat(self, edit coat: Coat) -> Bool {
  claim is_snowed_on(old coat, coat, snowball_snow)

  var hit = List<Int>()
  for i, strand in coat.strands {
    if (strand.base() - @target).length() <= splat_radius { hit.push(i) }
  }

  for done, strand in hit {
    invariant is_snowed_on(old coat, coat, done * (snowball_snow / max(hit.size, 1)))

    coat.moisture[strand].snow += snowball_snow / hit.size
  }

  not hit.is_empty()
}
