// Where the strands grow, and how they lie before anyone has touched them.
import random { Rng }
import ./body { Part, face_center, face_radii }
import ./chance { between, scatter }
import ./geometry { Vector, angle_of, is_within, xy }
import ./strand { Lie, Root, Strand }

// The strands come in the order that they're drawn, so that they overlap as tiles do on a roof.
pub fn plant_strands(edit rng: Rng) -> List<Strand> {
  var strands = List<Strand>()
  for part in Part.all {
    var roots = cover(edit rng, part).filter(is_in_view)
    roots.sort_by(root => -(root.at - whorl(part)).length().to_int_clamped())
    for root in roots { strands.push(grow(edit rng, root)) }
  }

  strands
}

// Covers a part with roots, in a rough honeycomb.
fn cover(edit rng: Rng, part: Part) -> List<Root> {
  claim every root in result { is_within(root.at, 1e3) }

  // His mane fans out, so it needs more strands to look as thick.
  spacing = if part == :head { 22.0 } else { 27.0 }
  var roots = List<Root>()
  for row in -10..=10 {
    for column in -10..=10 {
      cell = xy(F64(column) + F64(row.floor_mod(2)) / 2.0, F64(row) * 0.87)
      at = part.center + cell * spacing + scatter(edit rng, spacing / 4.0)
      prove is_within(cell, 11.0)
      prove is_within(part.center, 600.0)
      prove is_within(at, 1e3)
      if part.covers(at) { roots.push(Root { part, at }) }
    }
  }

  roots
}

fn is_in_view(root: Root) -> Bool {
  match root.part {
    :head => ((root.at - face_center) / face_radii).length() > 1.0
    :tummy => not Part.head.covers(root.at)
    :left_leg | :right_leg => Part.tummy.relative(root.at).length() > 0.95
    :left_arm | :right_arm => true
  }
}

// A part's fur grows away from this point, which gives him a mane around his face.
fn whorl(part: Part) -> Vector {
  if part == :head { face_center } else { part.pivot + (part.pivot - part.center) * 1.5 }
}

fn grow(edit rng: Rng, root: Root) -> Strand {
  proved require is_within(root.at, 1e3)

  away = (root.at - whorl(root.part)).normalize_or_zero()
  grain = away + root.part.slope(root.at) * 0.55 + xy(0.0, 0.4)
  angle = angle_of(grain) + between(edit rng, -0.2, 0.2)

  // Fur that sticks out sideways curls toward the ground.
  curl = angle.cos() * 0.22 + between(edit rng, -0.22, 0.22)
  Strand(root, usual_length(root.part) * between(edit rng, 0.8, 1.2), Lie { angle, curl })
}

table usual_length(part: Part) -> F64 {
  :tummy                  => 84.0
  :head                   => 76.0
  :left_arm or :right_arm => 70.0
  :left_leg or :right_leg => 46.0
}
