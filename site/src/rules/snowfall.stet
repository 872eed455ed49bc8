// The flakes that fall on the monster. The snow in the distance is only drawn.
import random { Rng }
import ./body { Part, Pose }
import ./chance { between }
import ./coat { Coat, is_snowed_on }
import ./geometry { Vector, xy }

pub const cloud_height = -1000.0
const biggest_flake = 230
const flakes_per_tick = 0.21
const fall_speed = 2.0
const catching_reach = 30.0

// He's round, so a flake falls past `depth` of his front before it touches him. Most have little,
// and settle on his head and shoulders.
pub data Flake { at: Vector, snow: Size, depth: F64 }

pub spec fn snow_in(flakes: [Flake]) -> Int { flakes.sum(flake => Int(flake.snow)) }

// The snow in the flake that has only just left the cloud, if there is one.
pub spec fn new_snow(flakes: [Flake], is_snowing: Bool) -> Int {
  newest = flakes.last() else return 0
  if is_snowing and newest.at.y == cloud_height { min(newest.snow, biggest_flake) } else { 0 }
}

pub type Snowfall { pub readonly flakes: List<Flake> }

// The air is full of snow from the start.
pub fn Snowfall.new(edit rng: Rng) -> Snowfall {
  Snowfall { flakes: List.filled_by(40, i => new_flake(edit rng, cloud_height + F64(i) * 9.0)) }
}

// What fell before the child came. It's heaped on his head and shoulders, and dusts some patches
// lower down.
pub fn sprinkle(edit coat: Coat, edit rng: Rng) {
  for i in 0..coat.strands.size {
    root = coat.strands[i].root
    is_on_top = root.part.slope(root.at).y < -0.55 and root.at.y < -400.0
    is_in_patch = (root.at.x * 0.03 + 1.0).sin() * (root.at.y * 0.03).sin() > 0.6
    if is_on_top {
      coat.moisture[i].snow = rng.between(100, 800)
    } else if is_in_patch {
      coat.moisture[i].snow = rng.between(100, 180)
    }
  }
}

fn new_flake(edit rng: Rng, y: F64) -> Flake {
  x = between(edit rng, -400.0, 400.0)
  snow = rng.between(90, biggest_flake)
  Flake { at: xy(x, y), snow, depth: rng.float().powi(4) * 560.0 }
}

// Moves on by one tick.
pub fn Snowfall.advance(edit self, edit coat: Coat, pose: Pose, is_snowing: Bool, edit rng: Rng) {
  claim is_snowed_on(
    old coat,
    coat,
    snow_in(old @flakes) + new_snow(@flakes, is_snowing) - snow_in(@flakes),
  )

  @fall(edit coat, pose)
  if is_snowing and rng.chance(flakes_per_tick) { @flakes.push(new_flake(edit rng, cloud_height)) }
}

fn Snowfall.fall(edit self, edit coat: Coat, pose: Pose) {
  claim is_snowed_on(old coat, coat, snow_in(old @flakes) - snow_in(@flakes))

  for edit flake in @flakes {
    flake.at += xy((flake.at.y * 0.02 + F64(flake.snow)).sin() * 0.6, fall_speed)
    if not Part.all.any(part => pose.covers(part, flake.at)) { continue }
    flake.depth -= fall_speed
    if flake.depth <= 0.0 and catcher(coat, flake.at) is some(strand) {
      coat.moisture[strand].snow += replace(edit flake.snow, 0)
    }
  }

  @flakes.retain(flake => flake.snow > 0 and flake.at.y < 40.0)
}

// The nearest strand, if it's near enough.
fn catcher(coat: Coat, at: Vector) -> Int? {
  var nearest: Int? = none, reach = catching_reach
  for i, strand in coat.strands {
    distance = (strand.base() - at).length()
    if distance < reach { (nearest, reach) = (some(i), distance) }
  }

  nearest
}
