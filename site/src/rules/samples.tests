// Small coats for the tests of several modules.
import math { pi }
import ./body { Part }
import ./coat { Coat }
import ./geometry { xy }
import ./strand { Lie, Root, Strand }

// A strand that's 60 long, and hangs straight down from a height of 300.
pub fn hanging_at(x: F64, part: Part = :tummy) -> Strand {
  Strand(Root { part, at: xy(x, -300.0) }, 60.0, Lie { angle: pi / 2.0 })
}

pub fn row(xs: [F64], water: Size = 0) -> Coat {
  var coat = Coat(xs.map(x => hanging_at(x)))
  for edit moisture in coat.moisture { moisture.water = water }
  coat
}
