// Random floats and vectors.
import math { tau }
import random { Rng }
import ./geometry { Vector, from_angle, mix }

pub fn between(edit rng: Rng, low: F64, high: F64) -> F64 { mix(low, high, rng.float()) }

// A point anywhere in a circle around the origin.
pub fn scatter(edit rng: Rng, radius: F64) -> Vector {
  direction = from_angle(rng.float() * tau)
  direction * (radius * rng.float().sqrt())
}
