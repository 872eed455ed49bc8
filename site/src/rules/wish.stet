// What he can wish for, and how far each wish is from coming true.
import ./body { Part }
import ./coat { Coat }
import ./geometry { Vector, from_angle, xy }
import ./strand { Strand }

// These are as the child sees him standing still, and turn with a part as its fur does.
pub table Way | direction: Vector {
  up          | xy(0.0, -1.0)
  left        | xy(-1.0, 0.0)
  right       | xy(1.0, 0.0)
  down        | xy(0.0, 1.0)
}

pub type Wish = untangle(Part) | lose_ice | style(Part, Way)

// What a child can do toward a wish. Every landing comes of a child's bounce.
pub type Favor = hand | comb | landing

pub table can_grant(favor: Favor, wish: Wish) -> Bool {
  :comb          | :untangle(_) => true
  :landing       | :lose_ice    => true
  :comb or :hand | :style(_, _) => true
  _              | _            => false
}

// This is 0 once the wish has come true. It counts locks, specks of ice or strands.
pub fn Wish.left_to_do(self, coat: Coat) -> Size {
  match self {
    :untangle(part) => locks_on(coat, part)
    :lose_ice => ice_in_sight(coat)
    :style(part, way) =>
      max((strands_on(coat, part) * 3 + 3) / 4 - strands_lying(coat, part, way), 0)
  }
}

pub fn locks_on(coat: Coat, part: Part) -> Size {
  coat.clumps().count(lock => coat.strands[lock[0]].root.part == part)
}

// A lock that has too little ice for an icicle doesn't count.
fn ice_in_sight(coat: Coat) -> Size {
  var specks = 0
  for lock in coat.locks.by_leader() {
    if coat.has_icicle(lock) or coat.has_frost(lock) {
      for strand in lock { specks += coat.moisture[strand].ice }
    }
  }

  specks
}

pub fn strands_on(coat: Coat, part: Part) -> Size {
  coat.strands.count(strand => strand.root.part == part)
}

pub fn strands_lying(coat: Coat, part: Part, way: Way) -> Size {
  coat.strands.count(strand => strand.root.part == part and remembers(strand, way))
}

// Within 45 degrees of a way, a strand goes at least as far along it as across it.
fn remembers(strand: Strand, way: Way) -> Bool {
  lie = from_angle(strand.lie.angle)
  lie.dot(way.direction) >= lie.cross(way.direction).abs()
}
