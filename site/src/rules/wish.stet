// What he can wish for, and how far each wish is from coming true.
import ./body { Part }
import ./coat { Coat, is_loose }
import ./geometry { Vector, from_angle, xy }
import ./icicles { lists_once }
import ./locks { leaders_in }
import ./strand { Strand }

// These are as the child sees him standing still, and turn with a part as its fur does.
pub table Way | direction: Vector {
  up          | xy(0.0, -1.0)
  left        | xy(-1.0, 0.0)
  right       | xy(1.0, 0.0)
  down        | xy(0.0, 1.0)
}

pub type Wish = untangle(Part) | lose_ice | style(Part, Way)

// What a child can do toward a wish. Every landing comes of a child's bounce. Oops grants nothing,
// but it can make a style come true.
pub type Favor = hand | comb | landing | oops

pub table can_grant(favor: Favor, wish: Wish) -> Bool {
  :comb          | :untangle(_) => true
  :landing       | :lose_ice    => true
  :comb or :hand | :style(_, _) => true
  _              | _            => false
}

pub spec fn has_come_true(wish: Wish, coat: Coat) -> Bool {
  match wish {
    :untangle(part) => is_untangled(coat, part)
    :lose_ice => has_no_icicle_or_frost(coat)
    :style(part, way) => strands_lying(coat, part, way) * 4 >= strands_on(coat, part) * 3
  }
}

spec fn is_untangled(coat: Coat, part: Part) -> Bool {
  every i, strand in coat.strands { strand.root.part != part or is_loose(coat.locks, i) }
}

// Any ice is frost on a loose strand, and 20 specks make an icicle in a lock.
spec fn has_no_icicle_or_frost(coat: Coat) -> Bool {
  every i in 0..coat.strands.size { shows_no_ice(coat, i) }
}

spec fn shows_no_ice(coat: Coat, strand: Int) -> Bool {
  held = coat.moisture.get(strand) else return true
  held.ice == 0 or (held.ice < 20 and not is_loose(coat.locks, strand))
}

// This is 0 once the wish has come true. It counts locks, specks of ice or strands.
pub fn Wish.left_to_do(self, coat: Coat) -> Size {
  claim (result == 0) == has_come_true(self, coat)

  match self {
    :untangle(part) => locks_on(coat, part)
    :lose_ice => ice_in_sight(coat)
    :style(part, way) =>
      max((strands_on(coat, part) * 3 + 3) / 4 - strands_lying(coat, part, way), 0)
  }
}

pub fn locks_on(coat: Coat, part: Part) -> Size {
  claim (result == 0) == is_untangled(coat, part)

  var count = 0
  spec leaders = leaders_in(coat.locks)
  for leader, lock in coat.locks.by_leader() {
    invariant count >= 0
      and (count == 0) == every i, strand in coat.strands {
        leaders[i] >= leader or strand.root.part != part or is_loose(coat.locks, i)
      }

    proof lists_once(lock, leaders, leader)
    if lock.size > 1 and coat.strands[lock[0]].root.part == part { count += 1 }
  }

  count
}

// A lock that has too little ice for an icicle doesn't count.
fn ice_in_sight(coat: Coat) -> Size {
  claim (result == 0) == has_no_icicle_or_frost(coat)

  var specks = 0
  spec leaders = leaders_in(coat.locks)
  for leader, lock in coat.locks.by_leader() {
    invariant specks >= 0
      and (specks == 0)
        == every i in 0..coat.strands.size { leaders[i] >= leader or shows_no_ice(coat, i) }

    proof lists_once(lock, leaders, leader)
    if coat.has_icicle(lock) or coat.has_frost(lock) {
      specks += lock.sum(strand => Int(coat.moisture[strand].ice))
    }
  }

  specks
}

pub fn strands_on(coat: Coat, part: Part) -> Size {
  coat.strands.count(strand => strand.root.part == part)
}

pub fn strands_lying(coat: Coat, part: Part, way: Way) -> Size {
  coat.strands.count(strand => strand.root.part == part and remembers(strand, way))
}

// Within 45 degrees of a way, a strand goes at least as far along it as across it.
fn remembers(strand: Strand, way: Way) -> Bool {
  lie = from_angle(strand.lie.angle)
  lie.dot(way.direction) >= lie.cross(way.direction).abs()
}
