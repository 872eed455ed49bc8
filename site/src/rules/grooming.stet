// What a hand and a comb do to his coat.
import random { Rng }
import ./chance { scatter }
import ./coat { Coat, is_loose, is_same_hairstyle, keeps_ice, nothing_joined, specks_on }
import ./geometry { Vector, angle_of, distance_to_segment }
import ./icicles { has_same_ice }
import ./locks { only_split }
import ./shedding { Shed, shed, specks_in }
import ./strand { Lie, Strand }

const reach = 46.0

// A strand takes on a stroke's direction over this distance, however many movements that comes in.
const persuasion = 22.0

// One movement of a finger, or one press of an arrow. A child's `Stroke` is made of these.
pub data Movement { from: Vector, to: Vector }

// A tap goes nowhere, so it finds fur but turns none.
pub fn Movement.tap(at: Vector) -> Movement { Movement { from: at, to: at } }

fn Movement.angle(self) -> F64 { angle_of(@to - @from) }

fn Movement.share(self) -> F64 {
  if @from == @to { return 0.0 }
  1.0 - (-(@to - @from).length() / persuasion).exp()
}

fn Movement.tug(self) -> Vector { (@to - @from).normalize_or_zero() * (@share() * 14.0) }

// How near it comes to either of a strand's middle joints.
pub fn Movement.distance_to(self, strand: Strand) -> F64 {
  curve = strand.curve()
  min(distance_to_segment(curve.inner, @from, @to), distance_to_segment(curve.outer, @from, @to))
}

pub fn Movement.strands_in(self, coat: Coat) -> List<Int> {
  claim every strand in result { 0 <= strand < coat.strands.size }

  var touched = List<Int>()
  for i, strand in coat.strands {
    if @distance_to(strand) <= reach { touched.push(i) }
  }

  touched
}

// A hand leaves the fur tousled, and knocks off some of its snow. It can't undo a lock.
pub fn ruffle(edit coat: Coat, movement: Movement, edit rng: Rng) -> List<Shed> {
  claim is_same_hairstyle(old coat.strands, coat.strands, stroked: movement.strands_in(old coat))
  claim if movement.from == movement.to {
    is_same_hairstyle(old coat.strands, coat.strands, stroked: [])
  }

  claim keeps_ice(old coat, coat)
  claim specks_on(coat) + specks_in(result) == specks_on(old coat)

  var fallen = List<Shed>()
  for strand in movement.strands_in(coat) {
    // Each strand has its own way of going astray, or a slow stroke would average out smooth.
    quirk = F64(strand)
    lie = Lie {
      angle: movement.angle() + (quirk * 2.4).sin() * 0.8,
      curl: (quirk * 5.3).sin() * 0.7,
    }

    coat.stroke(strand, lie, movement.share(), movement.tug() + scatter(edit rng, 12.0))
    if shed(edit coat, strand, :snow, (movement.share() * 90.0).to_int_clamped(low: 0))
        is some(clod) {
      fallen.push(clod)
    }
  }

  fallen
}

// A comb lays the fur straight, sweeps off its snow, and splits every lock that it meets. It wrings
// their strands out too, or they would only join again.
pub fn comb(edit coat: Coat, movement: Movement) -> List<Shed> {
  claim is_same_hairstyle(old coat.strands, coat.strands, stroked: movement.strands_in(old coat))
  claim if movement.from == movement.to {
    is_same_hairstyle(old coat.strands, coat.strands, stroked: [])
  }

  claim every strand in movement.strands_in(old coat) { is_loose(coat.locks, strand) }
  claim nothing_joined(old coat.locks, coat.locks) and keeps_ice(old coat, coat)
  claim only_split(old coat.locks, coat.locks) and has_same_ice(old coat, coat)
  claim specks_on(coat) + specks_in(result) == specks_on(old coat)

  var fallen = List<Shed>()
  for strand in movement.strands_in(coat) {
    invariant specks_on(coat) + specks_in(fallen) == specks_on(old coat)

    // A lock is left whole or set loose, which is why no icicle is added.
    invariant only_split(old coat.locks, coat.locks)

    coat.stroke(strand, Lie { angle: movement.angle() }, movement.share(), movement.tug())
    for mate in coat.locks.mates_of(strand) {
      invariant specks_on(coat) + specks_in(fallen) == specks_on(old coat)

      if shed(edit coat, mate, :snow, coat.moisture[mate].snow) is some(clod) { fallen.push(clod) }
      if shed(edit coat, mate, :water, coat.moisture[mate].water) is some(drop) {
        fallen.push(drop)
      }
    }

    coat.split(strand)
  }

  fallen
}
