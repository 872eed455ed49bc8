// What it takes to put back the child's last stroke.
import ./coat { Coat }
import ./grooming { Gesture }
import ./strand { Lie }

pub type Undo {
  // The last gesture that turned a strand, unless it has been taken back.
  pub readonly gesture: Gesture? = none,
  // Each strand that it has turned, and how that lay when it began.
  pub readonly lies: Map<Int, Lie> = Map(),
}
  claim if @gesture is none { @lies.is_empty() }

pub fn Undo.new() -> Undo { Undo {} }

// Notes one movement of a gesture, given his hairstyle on either side of it. Returns whether that
// turned a strand.
pub fn Undo.record(edit self, gesture: Gesture, before: [Lie], after: [Lie]) -> Bool {
  require before.size == after.size
  claim has_noted(old self, self, gesture, before, after, before.size)
  claim result == any i in 0..before.size { not identical(before[i], after[i]) }

  var has_turned = false
  for strand, lie in before {
    // The strands before this one have been noted.
    invariant has_noted(old self, self, gesture, before, after, strand)

    if is_same_lie(lie, after[strand]) { continue }
    has_turned = true
    if @gesture != gesture { self = Undo { gesture } }
    if not @lies.has(strand) { @lies[strand] = lie }
  }

  has_turned
}

// Whether the first `count` strands have been noted. Each that's turned keeps its earliest lie in
// the gesture.
spec fn has_noted(
  was: Undo,
  now: Undo,
  gesture: Gesture,
  before: [Lie],
  after: [Lie],
  count: Int,
) -> Bool {
  require count <= before.size == after.size

  if every i in 0..count { identical(before[i], after[i]) } { return identical(now, was) }
  now.gesture == gesture and every i in 0..before.size {
    if was.gesture == gesture and was.lies.has(i) {
      identical(now.lies.get(i), was.lies.get(i))
    } else if i < count and not identical(before[i], after[i]) {
      identical(now.lies.get(i), some(before[i]))
    } else {
      not now.lies.has(i)
    }
  }
}

// Unlike `==`, this is exact for every float.
fn is_same_lie(a: Lie, b: Lie) -> Bool {
  claim result == identical(a, b)

  a.angle.bits() == b.angle.bits() and a.curl.bits() == b.curl.bits()
}

// Puts back the strands that were turned, and then has nothing left to take back.
pub fn Undo.apply(edit self, edit coat: Coat) {
  for strand in 0..coat.strands.size {
    if @lies.get(strand) is some(lie) { coat.restore(strand, lie) }
  }

  self = Undo {}
}
