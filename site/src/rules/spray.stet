// The clods, drops and shards that are flying off him.
import random { Rng }
import ./chance { between, scatter }
import ./geometry { Vector, xy }
import ./moisture { Form }
import ./shedding { Shed }

// More than this would slow the drawing, and nobody would see the difference.
const most_pieces = 700
const gravity = 0.42

// `floor` is where it meets the ground, which is lower for a piece that's nearer to the child.
pub data Piece { form: Form, radius: F64, at: Vector, velocity: Vector, floor: F64 }

pub type Spray { pub readonly pieces: List<Piece> }

pub fn Spray.new() -> Spray { Spray { pieces: [] } }

// `burst` is how fast the pieces fly apart.
pub fn Spray.add(edit self, shed: [Shed], burst: F64, edit rng: Rng) {
  for Shed { form, amount, at, velocity } in shed {
    if @pieces.size >= most_pieces { return }
    radius = min(1.5 + F64(amount).sqrt() * between(edit rng, 0.3, 0.8), 15.0)
    kick = scatter(edit rng, burst) - xy(0.0, burst * 0.7)
    @pieces.push(Piece {
      form,
      radius,
      at,
      velocity: velocity + kick,
      floor: between(edit rng, -20.0, 110.0),
    })
  }
}

// Moves on by one tick.
pub fn Spray.advance(edit self) {
  for edit piece in @pieces {
    piece.velocity = piece.velocity * 0.98 + xy(0.0, gravity)
    piece.at += piece.velocity
  }

  @pieces.retain(piece => piece.at.y < piece.floor)
}
