// The rule for when strands join, as the claims state it. It shares no test or limit with the code
// that it judges, so that one slip can't change both.
import ./coat { Coat, nothing_joined }
import ./locks { Locks }
import ./strand { Curve }

spec fn is_wet(coat: Coat, strand: Int) -> Bool {
  0 <= strand < coat.moisture.size and coat.moisture[strand].water >= 30
}

pub spec fn tufts_touch(a: Curve, b: Curve) -> Bool {
  opaque

  any here in [a.outer, a.tip] {
    any there in [b.outer, b.tip] { (here - there).length() <= 26.0 }
  }
}

pub spec fn are_wet_and_touching(coat: Coat, a: Int, b: Int) -> Bool {
  require 0 <= a < coat.strands.size, 0 <= b < coat.strands.size

  is_wet(coat, a)
    and is_wet(coat, b)
    and tufts_touch(coat.strands[a].curve(), coat.strands[b].curve())
}

// Whether the locks have grown from `before` only as the rule allows. Several joins can follow one
// another, so pick any group of strands: if a lock reaches out of it now and none did before, then
// a strand inside and a lock-mate outside are wet and touching.
pub spec fn joined_by_the_rule(before: Locks, coat: Coat) -> Bool {
  are_joiners_wet(before, coat) and every group: Set<Int> {
    if crosses(coat.locks, group) { crosses(before, group) or is_bridged(coat, group) }
  }
}

// Whether all that has joined is these two strands' locks, if they're wet and touching.
pub spec fn joined_only_at(before: Locks, coat: Coat, first: Int, second: Int) -> Bool {
  require 0 <= first < coat.strands.size, 0 <= second < coat.strands.size

  before.strand_count() == coat.strands.size and every a in 0..coat.strands.size {
    every b in 0..coat.strands.size {
      if coat.locks.are_together(a, b) and not before.are_together(a, b) {
        are_wet_and_touching(coat, first, second)
          and coat.locks.are_together(first, second)
          and (before.are_together(a, first) or before.are_together(a, second))
      }
    }
  }
}

// Whether each strand that has a new lock-mate is wet.
pub spec fn are_joiners_wet(before: Locks, coat: Coat) -> Bool {
  before.strand_count() == coat.strands.size and every a in 0..coat.strands.size {
    every b in 0..coat.strands.size {
      if coat.locks.are_together(a, b) and not before.are_together(a, b) { is_wet(coat, a) }
    }
  }
}

// Whether some lock has strands both inside and outside a group.
spec fn crosses(locks: Locks, group: Set<Int>) -> Bool {
  any a in 0..locks.strand_count() {
    any b in 0..locks.strand_count() { group.has(a) != group.has(b) and locks.are_together(a, b) }
  }
}

// Whether some lock does so by two strands that are wet and touching.
spec fn is_bridged(coat: Coat, group: Set<Int>) -> Bool {
  any a in 0..coat.strands.size {
    any b in 0..coat.strands.size {
      group.has(a) != group.has(b)
        and coat.locks.are_together(a, b)
        and are_wet_and_touching(coat, a, b)
    }
  }
}

pub proof fn join_keeps_the_rule(start: Locks, before: Coat, after: Coat, first: Int, second: Int) {
  require joined_by_the_rule(start, before)
  require identical(after.strands, before.strands), identical(after.moisture, before.moisture)
  require 0 <= first < after.strands.size, 0 <= second < after.strands.size
  require are_joiners_wet(before.locks, after), nothing_joined(after.locks, before.locks)
  require joined_only_at(before.locks, after, first, second)
  claim joined_by_the_rule(start, after)

  // If a lock has only just crossed out of a group, the two that joined are the bridge.
  prove every group: Set<Int> {
    if crosses(after.locks, group) and not crosses(before.locks, group) { is_bridged(after, group) }
  }
}
