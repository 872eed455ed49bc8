// Which strands are stuck together. Strands are numbered, and a loose strand is a lock of one.

// Each strand names the leader of its lock, so it's always in exactly one.
pub type Locks { leaders: List<Size> }
  claim every strand in 0..@leaders.size {
    @leaders[strand] < @leaders.size and @leaders[@leaders[strand]] == @leaders[strand]
  }
  claim every method { @leaders.size == old @leaders.size }

pub fn Locks.new(strand_count: Size) -> Locks {
  claim result.strand_count() == strand_count
  claim every a in 0..strand_count {
    every b in 0..strand_count { result.are_together(a, b) == (a == b) }
  }

  Locks { leaders: List.filled_by(strand_count, strand => strand) }
}

pub fn Locks.strand_count(self) -> Size { @leaders.size }

pub spec fn leaders_in(locks: Locks) -> [Size] { locks.leaders }

// Whether each strand that still has a lock-mate has the leader that it had.
pub spec fn only_split(before: Locks, after: Locks) -> Bool {
  after.leaders.size == before.leaders.size and every a in 0..after.leaders.size {
    every b in 0..after.leaders.size {
      if a != b and after.leaders[a] == after.leaders[b] { after.leaders[a] == before.leaders[a] }
    }
  }
}

pub fn Locks.are_together(self, a: Int, b: Int) -> Bool { @leaders[a] == @leaders[b] }

// The strands that share a lock with this one, including itself.
pub fn Locks.mates_of(self, strand: Int) -> List<Size> {
  claim every other in 0..@strand_count() { result.has(other) == @are_together(strand, other) }
  claim every mate in result { mate < @strand_count() and @are_together(strand, mate) }

  var mates = List<Size>()
  for other in 0..@leaders.size {
    if @are_together(strand, other) { mates.push(other) }
  }

  mates
}

// The strands that each strand leads, which for most of a lock's strands is none.
pub fn Locks.by_leader(self) -> List<List<Size>> {
  // Every strand is listed once, in its own lock.
  claim result.size == @leaders.size
  claim every lock in result {
    every member in lock { member < @leaders.size }
  }

  claim every strand in 0..@leaders.size {
    every leader in 0..result.size {
      result[leader].count(member => member == strand)
        == if @leaders[strand] == leader { 1 } else { 0 }
    }
  }

  var locks = List.filled(@leaders.size, List<Size>())
  for next in 0..@leaders.size {
    invariant every strand in 0..@leaders.size {
      every leader in 0..locks.size {
        locks[leader].count(member => member == strand)
          == if strand < next and @leaders[strand] == leader { 1 } else { 0 }
      }
    }

    locks[@leaders[next]].push(next)
  }

  locks
}

// Makes one lock of the two that these strands are in.
pub fn Locks.merge(edit self, first: Int, second: Int) {
  require 0 <= first < @leaders.size, 0 <= second < @leaders.size
  spec before = old self
  claim every a in 0..@strand_count() {
    every b in 0..@strand_count() {
      @are_together(a, b)
        == (before.are_together(a, b)
          or (before.are_together(first, a) and before.are_together(second, b))
          or (before.are_together(second, a) and before.are_together(first, b)))
    }
  }

  (kept, lost) = (@leaders[first], @leaders[second])
  for edit leader in @leaders {
    if leader == lost { leader = kept }
  }
}

// Sets every strand of this one's lock loose.
pub fn Locks.split(edit self, strand: Int) {
  require 0 <= strand < @leaders.size
  spec before = old self
  claim only_split(before, self)
  claim every a in 0..@strand_count() {
    every b in 0..@strand_count() {
      @are_together(a, b)
        == (a == b or (before.are_together(a, b) and not before.are_together(strand, a)))
    }
  }

  lost = @leaders[strand]
  for member in 0..@leaders.size {
    if @leaders[member] == lost { @leaders[member] = member }
  }
}
