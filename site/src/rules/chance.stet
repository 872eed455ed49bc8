// Random floats and vectors.
import math { tau }
import random { Rng }
import ./geometry { Vector, from_angle, is_within, mix }

pub fn between(edit rng: Rng, low: F64, high: F64) -> F64 { mix(low, high, rng.float()) }

// A point anywhere in a circle around the origin.
pub fn scatter(edit rng: Rng, radius: F64) -> Vector {
  claim if 0.0 <= radius <= 20.0 { is_within(result, 21.0) }

  direction = from_angle(rng.float() * tau)
  distance = radius * rng.float().sqrt()
  prove if 0.0 <= radius <= 20.0 { distance.abs() <= 20.5 }
  direction * distance
}
