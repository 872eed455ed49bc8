// What the weather does to his coat. Snow melts, the water seeps and binds strands into locks, and
// the locks drip and freeze. A breeze stirs it too.
import random { Rng }
import ./body { is_warm_spot }
import ./coat { Coat, are_neighbors, keeps_ice, nothing_joined, specks_on }
import ./geometry { Vector, xy }
import ./joining { join_keeps_the_rule, joined_by_the_rule }
import ./locks { leaders_in }
import ./shedding { Shed, shed, specks_in }

// The warmth is how many specks melt on a strand in a round.
pub table Season | warmth: Size {
  winter         | 1
  spring         | 6
}

// The weather makes a round of the coat once in this many ticks.
pub const ticks_per_round = 6

// Only some neighbors meet in a round, so that locks gather gradually.
const meetings_per_round = 160
const drop_size = 35

pub type Weather { neighbors: List<(Int, Int)> }

pub fn Weather.new(coat: Coat) -> Weather {
  var neighbors = List<(Int, Int)>()
  for second, strand in coat.strands {
    for first in 0..second {
      if are_neighbors(coat.strands[first].root, strand.root) { neighbors.push((first, second)) }
    }
  }

  Weather { neighbors }
}

// In a round a strand loses just the snow that melts, and one on the warm spot doesn't stay wet.
pub spec fn has_warmed(before: Coat, after: Coat, strand: Int, season: Season) -> Bool {
  (some(was), some(now)) =
    (before.moisture.get(strand), after.moisture.get(strand)) else return true
  now.snow == max(was.snow - season.warmth, 0)
    and not (now.is_wet()
      and after.strands.get(strand) is some(tuft)
      and is_warm_spot(tuft.root.at))
}

// Makes one round of the coat, and returns the drops that fell.
pub fn Weather.work_on(self, edit coat: Coat, season: Season, edit rng: Rng) -> List<Shed> {
  // Some water dries, and none comes from nowhere.
  claim specks_on(coat) + specks_in(result) <= specks_on(old coat)
  claim if season == :winter { keeps_ice(old coat, coat) }
  claim joined_by_the_rule(old coat.locks, coat)
  claim every strand in 0..coat.strands.size { has_warmed(old coat, coat, strand, season) }

  var meetings = List<(Int, Int)>()
  for _ in 0..min(meetings_per_round, @neighbors.size) {
    meetings.push(@neighbors[rng.below(@neighbors.size)])
  }

  for (first, second) in meetings {
    invariant specks_on(coat) == specks_on(old coat)

    seep(edit coat, first, second)
  }

  drops = expose_locks(edit coat, season)

  // Joining comes last, so that strands are still wet when they're first seen together.
  for (first, second) in meetings {
    invariant joined_by_the_rule(old coat.locks, coat)

    spec before = coat
    coat.join(first, second)
    proof join_keeps_the_rule(old coat.locks, before, coat, first, second)
  }

  drops
}

// Returns the drops that fell.
fn expose_locks(edit coat: Coat, season: Season) -> List<Shed> {
  claim nothing_joined(old coat.locks, coat.locks)
  claim if season == :winter { keeps_ice(old coat, coat) }
  claim every strand in 0..coat.strands.size { has_warmed(old coat, coat, strand, season) }
  claim specks_on(coat) + specks_in(result) <= specks_on(old coat)

  var drops = List<Shed>()
  spec leaders = leaders_in(old coat.locks)
  for leader, lock in coat.locks.by_leader() {
    invariant every i in 0..leaders.size {
      if leaders[i] < leader {
        has_warmed(old coat, coat, i, season)
      } else {
        coat.moisture.get(i) == (old coat).moisture.get(i)
      }
    }

    invariant specks_on(coat) + specks_in(drops) <= specks_on(old coat)

    for done, strand in lock {
      invariant every i in 0..leaders.size {
        if leaders[i] < leader or lock[..done].count(member => member == i) > 0 {
          has_warmed(old coat, coat, i, season)
        } else {
          coat.moisture.get(i) == (old coat).moisture.get(i)
        }
      }

      invariant specks_on(coat) + specks_in(drops) <= specks_on(old coat)

      // A strand is listed just once, so this one hasn't been warmed yet.
      proof count_join(lock[..done], lock[done..], member => member == strand)
      prove lock[done..].count(member => member == strand) > 0
      prove if strand < leaders.size {
        leaders[strand] == leader and lock[..done].count(member => member == strand) == 0
      }

      expose(edit coat, strand, season, is_loose: lock.size == 1)
      if coat.moisture[strand].is_soaked()
          and shed(edit coat, strand, :water, drop_size) is some(drop) {
        drops.push(drop)
      }
    }

    if lock.size > 1 and lock.all(strand => coat.moisture[strand].is_dry()) { coat.split(lock[0]) }
  }

  drops
}

// Water spreads along the skin from the wetter strand to the drier.
fn seep(edit coat: Coat, first: Int, second: Int) {
  claim specks_on(coat) == specks_on(old coat)

  flow = (Int(coat.moisture[first].water) - coat.moisture[second].water) / 40
  coat.moisture[first].water -= flow
  coat.moisture[second].water += flow
}

// In winter a loose strand dries once its snow has gone, but a lock holds its water and freezes.
fn expose(edit coat: Coat, strand: Int, season: Season, is_loose: Bool) {
  claim specks_on(coat) <= specks_on(old coat)

  is_warm = is_warm_spot(coat.strands[strand].root.at)
  edit moisture = coat.moisture[strand]
  moisture.melt(season.warmth)
  if is_warm { moisture.water = 0 }
  if season == :spring { moisture.thaw(season.warmth) }
  if season == :winter and not is_loose {
    moisture.freeze()
  } else if moisture.snow == 0 {
    _ = moisture.remove(:water, 1)
  }
}

// Gusts ripple across the stage from the left.
pub fn breeze(at: Vector, seconds: F64) -> Vector {
  xy(0.05 + 0.17 * (seconds * 1.9 - at.x * 0.009 + at.y * 0.004).sin_full_range(), 0.0)
}
