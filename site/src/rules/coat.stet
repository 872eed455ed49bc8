// All of the monster's strands, and their locks. The weather, the comb and the shake can only
// change those through the methods here, so the rules that these keep hold for all of them.
import ./body { Part, Pose }
import ./geometry { Vector, angle_of, from_angle, xy }
import ./joining { are_joiners_wet, are_wet_and_touching, joined_only_at, tufts_touch }
import ./locks { Locks, leaders_in }
import ./moisture { Moisture, total }
import ./strand { Curve, Forces, Lie, Root, Spine, Strand, is_rooted }

// A strand stands for a tuft of hairs that's this wide.
pub const tuft_width = 26.0

// The roots of a lock are at most this far apart, so that its tips can meet.
pub const widest_lock = 62.0

pub type Coat {
  pub readonly strands: List<Strand>,
  pub readonly locks: Locks,
  pub moisture: List<Moisture>,
}
  claim @locks.strand_count() == @strands.size
  // A lock stays on one part, and is never too wide for its tips to meet.
  claim every a in 0..@strands.size {
    every b in 0..@strands.size {
      if a != b and @locks.are_together(a, b) {
        @strands[a].root.part == @strands[b].root.part
          and (@strands[a].root.at - @strands[b].root.at).length() <= widest_lock
      }
    }
  }
  // No strand is ever added, lost, moved or resized.
  claim every method { are_same_strands(old @strands, @strands) }
  claim every method except [stroke, restore] {
    is_same_hairstyle(old @strands, @strands, stroked: [])
  }
  // `join` is the only way for two strands to come together.
  claim every method except [join] { nothing_joined(old @locks, @locks) }

pub spec fn are_same_strands(before: [Strand], after: [Strand]) -> Bool {
  after.size == before.size and every i in 0..after.size {
    identical(after[i].root, before[i].root) and identical(after[i].length, before[i].length)
  }
}

// Whether every strand lies as it did, apart from those that were stroked.
pub spec fn is_same_hairstyle(before: [Strand], after: [Strand], stroked: [Int]) -> Bool {
  after.size == before.size
    and every i in 0..after.size { stroked.has(i) or identical(after[i].lie, before[i].lie) }
}

pub spec fn nothing_joined(before: Locks, after: Locks) -> Bool {
  after.strand_count() == before.strand_count() and every a in 0..after.strand_count() {
    every b in 0..after.strand_count() {
      if after.are_together(a, b) { before.are_together(a, b) }
    }
  }
}

pub spec fn is_loose(locks: Locks, strand: Int) -> Bool {
  every other in 0..locks.strand_count() { locks.are_together(strand, other) == (other == strand) }
}

// All the snow, water and ice on him.
pub spec fn specks_on(coat: Coat) -> Int { coat.moisture.sum(moisture => total(moisture)) }

pub spec fn keeps_ice(before: Coat, after: Coat) -> Bool {
  after.moisture.size == before.moisture.size
    and every i in 0..after.moisture.size { after.moisture[i].ice >= before.moisture[i].ice }
}

// Whether all that has changed in his moisture is that up to `most` snow has landed.
pub spec fn is_snowed_on(before: Coat, after: Coat, most: Int) -> Bool {
  0 <= most
    and specks_on(after) <= specks_on(before) + most
    and after.moisture.size == before.moisture.size
    and every i, was in before.moisture {
      was.snow <= after.moisture[i].snow <= was.snow + most
        and after.moisture[i].water == was.water
        and after.moisture[i].ice == was.ice
    }
}

pub fn Coat.new(take strands: List<Strand>) -> Coat {
  count = strands.size
  Coat { strands, locks: Locks(count), moisture: List.filled(count, Moisture {}) }
}

// Joins two strands, and so their locks, if they can be joined.
pub fn Coat.join(edit self, first: Int, second: Int) {
  require 0 <= first < @strands.size, 0 <= second < @strands.size

  spec before = old @locks

  // Strands join only when they're touching and both wet, and they bring only their own locks.
  claim joined_only_at(before, self, first, second)

  // Nor does a strand that isn't wet get a new lock-mate by way of the others in its lock.
  claim are_joiners_wet(before, self)

  // No lock comes apart.
  claim nothing_joined(@locks, before)

  // Two loose neighbors that are wet and touching always join.
  claim if is_loose(before, first)
      and is_loose(before, second)
      and are_wet_and_touching(self, first, second)
      and @can_tips_meet([first, second]) {
    @locks.are_together(first, second)
  }

  if @locks.are_together(first, second) { return }
  if not (@moisture[first].is_wet() and @moisture[second].is_wet()) { return }
  if not are_touching(@strands[first].curve(), @strands[second].curve()) { return }
  members = @locks.mates_of(first) + @locks.mates_of(second)
  prove if is_loose(before, first) and is_loose(before, second) {
    every member in members { member == first or member == second }
  }

  if members.all(member => @moisture[member].is_wet()) and @can_tips_meet(members) {
    @locks.merge(first, second)
  }
}

// Two tufts touch if their outer joints or their tips overlap.
fn are_touching(a: Curve, b: Curve) -> Bool {
  claim result == tufts_touch(a, b)

  overlap(a.tip, b.tip)
    or overlap(a.tip, b.outer)
    or overlap(a.outer, b.tip)
    or overlap(a.outer, b.outer)
}

fn overlap(a: Vector, b: Vector) -> Bool { (a - b).length() <= tuft_width }

fn Coat.can_tips_meet(self, members: [Size]) -> Bool {
  proved require every member in members { member < @strands.size }
  claim result == every a in members {
    every b in members { are_neighbors(@strands[a].root, @strands[b].root) }
  }

  members.all(a => members.all(b => are_neighbors(@strands[a].root, @strands[b].root)))
}

pub fn are_neighbors(a: Root, b: Root) -> Bool {
  a.part == b.part and (a.at - b.at).length() <= widest_lock
}

// Sets every strand of this one's lock loose.
pub fn Coat.split(edit self, strand: Int) {
  require 0 <= strand < @strands.size
  claim is_loose(@locks, strand)

  @locks.split(strand)
}

pub fn Coat.stroke(edit self, strand: Int, lie: Lie, share: F64, velocity: Vector) {
  @strands[strand].stroke(lie, share)
  @strands[strand].flick(velocity)
}

pub fn Coat.restore(edit self, strand: Int, lie: Lie) { @strands[strand].restore(lie) }

pub fn Coat.hairstyle(self) -> List<Lie> { @strands.map(strand => strand.lie) }

// Moves every strand on by one tick.
pub fn Coat.sway(edit self, pose: Pose, wind_at: fn(Root) -> Vector) {
  claim every strand in @strands { is_rooted(strand, pose) }

  spec leaders = leaders_in(@locks)
  for leader, lock in @locks.by_leader() {
    spine = if lock.size > 1 { some(@spine_of(lock)) } else { none }
    for done, member in lock {
      invariant every i in 0..@strands.size {
        if leaders[i] < leader or lock[..done].count(other => other == i) > 0 {
          is_rooted(@strands[i], pose)
        }
      }

      root = @strands[member].root
      forces = Forces { wind: wind_at(root), weight: @moisture[member].weight(), spine }
      @strands[member].sway(pose.frame(root.part), forces)
    }
  }
}

// The spine runs through the middle of the lock's tips, and ends at the one that reaches furthest.
// It leans toward the way that the lock lies. If it only followed the strands, which follow it,
// they could chase each other round for ever.
pub fn Coat.spine_of(self, lock: [Size]) -> Spine {
  lie = @average_lie(lock)
  grain = from_angle(lie.angle + lie.curl)
  curves = lock.map(member => @strands[member].curve())
  var middle = xy(0.0, 0.0), along = xy(0.0, 0.0)
  for i, curve in curves {
    strand = @strands[lock[i]]
    middle += curve.tip / F64(lock.size)
    along += curve.tip - curve.root + strand.skin.turn(grain) * strand.length
  }

  heading = along.normalize() else xy(0.0, 1.0)
  overhang =
    curves.map(curve => (curve.tip - middle).dot(heading)).max() else panic("a lock is empty")
  Spine { tip: middle + heading * overhang, heading, lie }
}

fn Coat.average_lie(self, lock: [Size]) -> Lie {
  var toward = xy(0.0, 0.0), curl = 0.0
  for member in lock {
    toward += from_angle(@strands[member].lie.angle)
    curl += @strands[member].lie.curl
  }

  Lie { angle: angle_of(toward), curl: curl / F64(lock.size) }
}

// The locks that have more than one strand.
pub fn Coat.clumps(self) -> List<List<Size>> { @locks.by_leader().filter(lock => lock.size > 1) }

pub fn Coat.has_icicle(self, lock: [Size]) -> Bool {
  lock.size > 1 and lock.any(strand => @moisture[strand].is_frozen())
}

// Any ice on a loose strand is frost, however little.
pub fn Coat.has_frost(self, lock: [Size]) -> Bool { lock.size == 1 and @moisture[lock[0]].ice > 0 }

// The snow on a part, among the first `count` strands.
spec fn snow_among(coat: Coat, part: Part, count: Int) -> Int {
  require count <= coat.strands.size

  range_list(0, count)
    .sum(i => if coat.strands[i].root.part == part and coat.moisture.get(i) is some(held) {
      held.snow
    } else {
      0
    })
}

pub fn Coat.snow_on(self, part: Part) -> Int {
  claim result == snow_among(self, part, @strands.size)

  var snow = 0
  for i in 0..@strands.size {
    if @strands[i].root.part == part { snow += @moisture[i].snow }
  }

  snow
}

pub fn Coat.snow(self) -> Int {
  claim result == Part.all.sum(part => snow_among(self, part, @strands.size))

  var snow = 0
  for i in 0..@strands.size {
    invariant snow == Part.all.sum(part => snow_among(self, part, i))

    snow += @moisture[i].snow
  }

  snow
}
