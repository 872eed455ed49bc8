// His bows, and what a tap with the Bow tool does to them.
import json { Json }
import ./coat { Coat, is_loose }
import ./geometry { Vector }
import ./grooming { Movement }
import ./strand { Strand }

const first_bows = 2
const most_bows = 12

// A tap this near the knot is on the bow.
const bow_radius = 40.0

// New bows take these colors in turn. His fur is red, orange and yellow, so none of them is.
pub table Ribbon | color: Literal {
  blue           | "#2f8cff"
  green          | "#35d95b"
  violet         | "#a05cff"
  aqua           | "#19e6e0"
  pink           | "#ff9cf0"
  lime           | "#c4ff2e"
}

// A bow that's on no strand is in the box.
pub data Bow { ribbon: Ribbon, strand: Int? }

pub type Refusal = empty_box | in_lock | frosty
pub type Tap = missed | moved | refused(Refusal)

pub type Bows { pub readonly all: List<Bow> }
  claim 2 <= @all.size <= 12
  // No strand has two.
  // allow(slow-guard): a reader has already refused more than 12.
  claim every a in 0..@all.size {
    every b in 0..a { @all[a].strand is none or @all[a].strand != @all[b].strand }
  }

pub Bows is Json

pub fn Bows.new() -> Bows {
  claim result.all.size == 2 and every bow in result.all { bow.strand is none }

  Bows { all: List.filled_by(first_bows, new_bow) }
}

fn new_bow(number: Size) -> Bow {
  Bow { ribbon: Ribbon.all[number % Ribbon.all.size], strand: none }
}

// Whether every bow that's worn is on one of this many strands.
pub spec fn are_on_him(bows: Bows, strand_count: Int) -> Bool {
  every bow in bows.all {
    if bow.strand is some(strand) { 0 <= strand < strand_count }
  }
}

// Whether each bow is where it was, in the same color, and any new one is in the box.
pub spec fn keeps_every_bow(before: Bows, after: Bows) -> Bool {
  after.all.size >= before.all.size and every i in 0..after.all.size {
    if i < before.all.size { after.all[i] == before.all[i] } else { after.all[i].strand is none }
  }
}

// Whether they're the same bows in the same colors, and at most one is in another place.
pub spec fn moves_one_at_most(before: Bows, after: Bows) -> Bool {
  after.all.size == before.all.size and every a in 0..after.all.size {
    after.all[a].ribbon == before.all[a].ribbon and every b in 0..a {
      after.all[a] == before.all[a] or after.all[b] == before.all[b]
    }
  }
}

// Whether each bow that has moved went into the box, or from there to loose fur that has no ice.
pub spec fn clips_only_to_groomed_fur(before: Bows, after: Bows, coat: Coat) -> Bool {
  after.all.size == before.all.size and every i in 0..after.all.size {
    if after.all[i].strand is some(strand) and before.all[i].strand != strand {
      before.all[i].strand is none
        and 0 <= strand < min(coat.strands.size, coat.moisture.size)
        and is_loose(coat.locks, strand)
        and coat.moisture[strand].ice == 0
    }
  }
}

// Puts a new bow in the box and returns its color, unless he already has all that he'll give.
pub fn Bows.add(edit self) -> Ribbon? {
  claim keeps_every_bow(old self, self) and @all.size == min(old @all.size + 1, 12)
  claim (result is none) == (old @all.size == 12)

  if @all.size == most_bows { return none }
  bow = new_bow(@all.size)
  @all.push(bow)
  bow.ribbon
}

// The colors in the box. The first is the next to come out.
pub fn Bows.boxed(self) -> List<Ribbon> {
  @all.filter(bow => bow.strand is none).map(bow => bow.ribbon)
}

// Where a bow is tied, which is halfway along its strand.
pub fn knot_on(strand: Strand) -> Vector {
  curve = strand.curve()
  curve.inner.mix(curve.outer, 0.5)
}

pub fn Bows.tap(edit self, at: Vector, coat: Coat) -> Tap {
  proved require are_on_him(self, coat.strands.size)
  claim are_on_him(self, coat.strands.size)
  claim moves_one_at_most(old self, self) and clips_only_to_groomed_fur(old self, self, coat)
  claim result == :moved or identical(self, old self)

  if @worn_at(at, coat) is some(worn) {
    @all[worn].strand = none
    return :moved
  }

  touch = Movement.tap(at)
  found = touch.strands_in(coat)
  if found.is_empty() { return :missed }
  boxed = @all.find_where(bow => bow.strand is none) else return :refused(:empty_box)
  bowless = found.filter(strand => @all.all(bow => bow.strand != strand))
  nearest = bowless.min_by(strand => touch.distance_to(coat.strands[strand])) else return :missed
  if coat.locks.mates_of(nearest).any(mate => mate != nearest) { return :refused(:in_lock) }
  if coat.moisture[nearest].ice > 0 { return :refused(:frosty) }
  @all[boxed].strand = nearest
  :moved
}

// Which bow is worn at a point. Where two overlap, it's the one whose knot is nearer.
fn Bows.worn_at(self, at: Vector, coat: Coat) -> Int? {
  claim if result is some(worn) { 0 <= worn < @all.size }

  var nearest: Int? = none, least = bow_radius
  for i, bow in @all {
    distance = (knot_on(coat.strands[bow.strand else continue]) - at).length()
    if distance <= least { (nearest, least) = (some(i), distance) }
  }

  nearest
}
