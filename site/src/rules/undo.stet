// What it takes to put back the child's last stroke.
import ./coat { Coat }
import ./strand { Lie }
import ./strokes { Stroke }

pub type Undo {
  // The last stroke that turned a strand, unless it has been taken back.
  pub readonly stroke: Stroke? = none,
  // Each strand that it has turned, and how that lay when it began.
  pub readonly lies: Map<Int, Lie> = Map(),
}
  claim if @stroke is none { @lies.is_empty() }

pub fn Undo.new() -> Undo { Undo {} }

// Notes one movement of a stroke, given his hairstyle on either side of it. Returns whether that
// turned a strand.
pub fn Undo.record(edit self, stroke: Stroke, before: [Lie], after: [Lie]) -> Bool {
  require before.size == after.size
  claim has_noted(old self, self, stroke, before, after, before.size)
  claim result == any i in 0..before.size { not identical(before[i], after[i]) }

  var has_turned = false
  for strand, lie in before {
    // The strands before this one have been noted.
    invariant has_noted(old self, self, stroke, before, after, strand)

    if is_same_lie(lie, after[strand]) { continue }
    has_turned = true
    if @stroke != stroke { self = Undo { stroke } }
    if not @lies.has(strand) { @lies[strand] = lie }
  }

  has_turned
}

// Whether the first `count` strands have been noted. Each that's turned keeps its earliest lie in
// the stroke.
spec fn has_noted(
  was: Undo,
  now: Undo,
  stroke: Stroke,
  before: [Lie],
  after: [Lie],
  count: Int,
) -> Bool {
  require count <= before.size == after.size

  if every i in 0..count { identical(before[i], after[i]) } { return identical(now, was) }
  now.stroke == stroke and every i in 0..before.size {
    if was.stroke == stroke and was.lies.has(i) {
      identical(now.lies.get(i), was.lies.get(i))
    } else if i < count and not identical(before[i], after[i]) {
      identical(now.lies.get(i), some(before[i]))
    } else {
      not now.lies.has(i)
    }
  }
}

// Unlike `==`, this is exact for every float.
fn is_same_lie(a: Lie, b: Lie) -> Bool {
  claim result == identical(a, b)

  a.angle.bits() == b.angle.bits() and a.curl.bits() == b.curl.bits()
}

// Puts back the strands that were turned, and then has nothing left to take back.
pub fn Undo.apply(edit self, edit coat: Coat) {
  for strand in 0..coat.strands.size {
    if @lies.get(strand) is some(lie) { coat.restore(strand, lie) }
  }

  self = Undo {}
}
