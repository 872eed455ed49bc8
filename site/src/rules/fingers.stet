// The fingers that are on the picture, and the stroke that they make. A mouse is one while its
// button is down.
import ./geometry { Vector }

// A finger that stays within this many of the window's pixels of where it came down is a tap.
const tap_radius = 10.0

// What a child would call one stroke, which Oops takes back whole. It lasts until every finger
// that has joined it lifts, or for a run of arrow presses. Each kind is numbered in turn.
pub type Stroke = fingers(Int) | arrows(Int)

// A point in the window's pixels, and the same point in the view.
pub data Spot { pixel: Vector, in_view: Vector }

// Until it's more than a tap, a finger counts as being where it came down.
data Finger { at: Spot, is_tap: Bool = true }

// Each is known by its pointer's id.
pub type Fingers {
  down: Map<Int, Finger> = Map(),
  // Those that have turned a strand in the stroke that's going on.
  joined: Set<Int> = Set(),
  strokes_begun: Int = 0,
}
  // No stroke outlasts its fingers.
  claim every pointer in @joined { @down.has(pointer) }
  // Only turning a strand makes a finger part of a stroke, or begins one.
  claim every method except [join] {
    @strokes_begun == old @strokes_begun and every pointer in @joined { (old @joined).has(pointer) }
  }

pub fn Fingers.new() -> Fingers { Fingers {} }

pub fn Fingers.are_any_down(self) -> Bool { not @down.is_empty() }

pub fn Fingers.is_down(self, pointer: Int) -> Bool { @down.has(pointer) }

pub fn Fingers.are_stroking(self) -> Bool { not @joined.is_empty() }

// The stroke that's going on, or else the one that the next finger to turn a strand will begin.
pub fn Fingers.stroke(self) -> Stroke {
  :fingers(if @are_stroking() { @strokes_begun } else { @strokes_begun + 1 })
}

// Whether one stroke is going on both before and after, or none is and the same one comes next.
spec fn is_same_stroke(before: Fingers, after: Fingers) -> Bool {
  after.are_stroking() == before.are_stroking() and after.stroke() == before.stroke()
}

pub fn Fingers.press(edit self, pointer: Int, at: Spot) {
  claim if not (old @joined).has(pointer) { is_same_stroke(old self, self) }

  // The page may never have heard it lift.
  @lift(pointer)
  @down[pointer] = Finger { at }
}

// Returns where in the view the finger has stroked from, or none if it's still a tap.
pub fn Fingers.move(edit self, pointer: Int, to: Spot) -> Vector? {
  // So slips never add up, and a stroke starts from where the finger came down.
  claim if result is none { identical(self, old self) }
  claim is_same_stroke(old self, self)

  Finger { at: from, is_tap } = try @down.get(pointer)
  if is_tap and (to.pixel - from.pixel).length() <= tap_radius { return none }
  @down[pointer] = Finger { at: to, is_tap: false }
  from.in_view
}

// This is for a finger that has just turned a strand.
pub fn Fingers.join(edit self, pointer: Int) {
  require @is_down(pointer)
  claim @are_stroking() and @stroke() == old @stroke()

  if not @are_stroking() { @strokes_begun += 1 }
  @joined.add(pointer)
}

pub fn Fingers.lift(edit self, pointer: Int) {
  // The stroke ends just as the last that joined it lifts, whichever others are resting.
  claim @are_stroking() == any other in old @joined { other != pointer }
  claim if not (old @joined).has(pointer) { is_same_stroke(old self, self) }

  _ = @down.swap_remove(pointer)
  @joined.swap_remove(pointer)
}

pub fn Fingers.lift_all(edit self) { (@down, @joined) = (Map(), Set()) }

// Fingers that are still down have to turn a strand again to join the next.
pub fn Fingers.end_stroke(edit self) { @joined = Set() }
