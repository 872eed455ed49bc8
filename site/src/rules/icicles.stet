// How many icicles he has, and why splitting locks can't add to them.
import ./coat { Coat }
import ./locks { leaders_in, only_split }

spec fn ice_on(coat: Coat, strand: Int) -> Int {
  if coat.moisture.get(strand) is some(held) { held.ice } else { 0 }
}

pub spec fn has_same_ice(before: Coat, after: Coat) -> Bool {
  every strand in 0..after.strands.size { ice_on(after, strand) == ice_on(before, strand) }
}

// Whether this strand leads a lock that has a frozen strand, and another besides.
spec fn leads_icicle(coat: Coat, leader: Int) -> Bool {
  leaders = leaders_in(coat.locks)
  any frozen in 0..leaders.size {
    any other in 0..leaders.size {
      frozen != other
        and leaders[frozen] == leader
        and leaders[other] == leader
        and ice_on(coat, frozen) >= 20
    }
  }
}

// The icicles of the locks that the first `count` strands lead.
spec fn icicles_among(coat: Coat, count: Int) -> Int {
  range_list(0, count).count(leader => leads_icicle(coat, leader))
}

pub spec fn icicles_on(coat: Coat) -> Int { icicles_among(coat, coat.strands.size) }

pub fn count_icicles(coat: Coat) -> Int {
  claim result == icicles_on(coat)

  var count = 0
  for leader, lock in coat.locks.by_leader() {
    invariant count == icicles_among(coat, leader)

    proof lists_once(lock, leaders_in(coat.locks), leader)
    if coat.has_icicle(lock) { count += 1 }
  }

  count
}

// A list that has each of a lock's strands once has no others, and no two the same.
pub proof fn lists_once(lock: [Size], leaders: [Size], leader: Int) {
  require every member in lock { member < leaders.size }
  require every strand in 0..leaders.size {
    lock.count(member => member == strand) == if leaders[strand] == leader { 1 } else { 0 }
  }

  claim every member in lock { leaders[member] == leader }
  claim every strand in 0..leaders.size {
    if leaders[strand] == leader {
      any member in lock { member == strand }
    }
  }

  claim if lock.size > 1 { lock[0] != lock[1] }
}

pub proof fn splitting_adds_no_icicle(before: Coat, after: Coat, count: Int) {
  require only_split(before.locks, after.locks), has_same_ice(before, after), count >= 0
  claim icicles_among(after, count) <= icicles_among(before, count)

  if count > 0 { splitting_adds_no_icicle(before, after, count - 1) }
}
