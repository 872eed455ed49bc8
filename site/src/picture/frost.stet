// The snow, drips, icicles and frost on his coat.
import browser
import ../rules/body { Part }
import ../rules/coat { Coat }
import ../rules/geometry { Frame, Vector, from_angle, xy }
import ./pen { Pen, fill_circle, fill_oval, fill_polygon, within }

pub const snow_white = "#ffffff"
pub const water_blue = "#8fd8ff"
pub const ice_blue = "#b4ecff"
pub const frost_white = "#dcf4ff"

// All the shadows go down before any white, so that neighboring lumps merge into one drift.
pub fn draw_drifts(pen: Pen, coat: Coat, part: Part) {
  draw_lumps(pen, coat, part, "#b9cdf2", drop: 4.0)
  draw_lumps(pen, coat, part, snow_white, drop: 0.0)
}

fn draw_lumps(pen: Pen, coat: Coat, part: Part, color: Str, drop: F64) {
  for i, strand in coat.strands {
    snow = coat.moisture[i].snow
    if strand.root.part != part or snow == 0 { continue }
    radius = min(F64(snow).pow(0.62) * 0.33, 32.0)
    center =
      strand.base().mix(strand.curve().inner, 0.7) + xy(0.0, min(drop, radius * 0.3) - radius * 0.4)
    fill_oval(
      pen,
      color,
      center,
      radius * 1.2,
      radius * 0.85,
      tilt: part.slope(strand.root.at).x * 0.8,
    )
    fill_circle(pen, color, center + from_angle(F64(i) * 2.4) * radius * 0.7, radius * 0.6)
  }
}

// A frozen lock ends in an icicle, and one that's only wet in a swelling drop. Frost glitters.
pub fn draw_tip(pen: Pen, coat: Coat, lock: [Size], seconds: F64) {
  ice = lock.sum(strand => Int(coat.moisture[strand].ice))
  if coat.has_icicle(lock) {
    draw_icicle(pen, coat, lock, F64(ice).sqrt(), seconds)
  } else if coat.has_frost(lock) {
    draw_glitter(pen, coat, lock[0], seconds)
  } else if lock.size > 1 {
    swell = 2.5 + F64(min(coat.moisture[lock[0]].water, 90)) / 30.0
    fill_oval(pen, water_blue, coat.spine_of(lock).tip + xy(0.0, swell), swell, swell * 1.4)
  }
}

fn draw_icicle(pen: Pen, coat: Coat, lock: [Size], size: F64, seconds: F64) {
  spine = coat.spine_of(lock)
  down = (spine.heading + xy(0.0, 0.2)).normalize_or_zero()
  (width, length) = (2.5 + size * 0.3, size * 1.8)
  within(pen, Frame { across: -down.perpendicular(), down, origin: spine.tip }, () => {
    (top, point) = (xy(0.0, -size * 0.7), xy(0.0, length))
    (left, right) = (top - xy(width, 0.0), top + xy(width, 0.0))
    fill_oval(pen, ice_blue, top, width, width * 1.3)
    fill_polygon(pen, "#8ad5f8", [right, point, left])
    fill_polygon(pen, "#e6faff", [top - xy(0.0, width), point, left])
    draw_glint(pen, left, ((seconds * 1.7 + F64(lock[0])).sin_full_range() - 0.9) * 130.0)
  })
}

// The two sides of a tuft twinkle in turn.
fn draw_glitter(pen: Pen, coat: Coat, strand: Int, seconds: F64) {
  curve = coat.strands[strand].curve()
  twinkle = (seconds * 4.0 + F64(strand) * 2.4).sin_full_range()
  aside = from_angle(F64(strand)) * (twinkle.sign() * 12.0)
  draw_glint(pen, curve.outer.mix(curve.tip, 0.5) + aside, twinkle.powi(2) * 9.0)
}

fn draw_glint(pen: Pen, at: Vector, radius: F64) {
  if radius <= 0.0 { return }
  fill_oval(pen, snow_white, at, radius, radius * 0.14)
  fill_oval(pen, snow_white, at, radius * 0.14, radius)
}
