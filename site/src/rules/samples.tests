// Coats and worlds for the tests of several modules.
import math { pi }
import ./body { Part }
import ./coat { Coat }
import ./geometry { xy }
import ./strand { Lie, Root, Strand }
import ./strokes { Stroke }
import ./world { World }

// A strand that's 60 long, and hangs straight down from a height of 300.
pub fn hanging_at(x: F64, part: Part = :tummy) -> Strand {
  Strand(Root { part, at: xy(x, -300.0) }, 60.0, Lie { angle: pi / 2.0 })
}

pub fn row(xs: [F64], water: Size = 0) -> Coat {
  var coat = Coat(xs.map(x => hanging_at(x)))
  for edit moisture in coat.moisture { moisture.water = water }
  coat
}

// A coat with one strand on each part, under the snow that's given for it.
pub fn loaded(loads: [(Part, Size)]) -> Coat {
  var coat = Coat(Part.all.map(part => hanging_at(0.0, part: part)))
  for (part, snow) in loads { coat.moisture[Int(part)].snow = snow }
  coat
}

// He's at the top of his highest leap, with his arms up.
pub fn leaping_world() -> World {
  var world = World(3)
  while world.monster.bounce.height < 185.0 {
    world.bounce()
    world.advance()
  }

  world
}

// Any moment of standing, leaping or shaking, or of both of those at once.
pub data Antics { shaken: Part?, is_bounced: Bool, ticks: u8 }

pub fn Antics.world(self) -> World {
  var world = World(3)
  if @shaken is some(part) {
    for _ in 0..8 { world.throw_snowball(part.center + part.radii * 0.5) }
    for _ in 0..80 { world.advance() }
  }

  for _ in 0..@ticks {
    if @is_bounced { world.bounce() }
    world.advance()
  }

  world
}

// Lays the first `count` strands of a part at an angle, and the rest the opposite way.
pub fn lay(edit coat: Coat, part: Part, count: Int, angle: F64) {
  var laid = 0
  for i in 0..coat.strands.size {
    if coat.strands[i].root.part != part { continue }
    coat.stroke(i, Lie { angle: if laid < count { angle } else { angle + pi } }, 1.0, xy(0.0, 0.0))
    laid += 1
  }
}

// For the tests in which it makes no difference where one stroke ends and the next begins.
pub const one_stroke = Stroke { number: 0 }
