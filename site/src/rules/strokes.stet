// Which presses are only taps, and which movements of fingers and arrows make up one stroke. A
// mouse counts as a finger while its button is down.
import ./geometry { Vector }

// A finger that stays within this many of the window's pixels of where it came down is a tap.
const tap_radius = 10.0

// Arrow presses that are fewer than this many milliseconds apart are one stroke.
const arrow_gap = 1000.0

// What a child would call one stroke, which Oops takes back whole. It lasts until every finger that
// has joined it lifts, or for a run of arrow presses. Strokes are numbered as they begin.
pub data Stroke { number: Int }

// What makes a movement. A finger is known by its pointer's id.
pub type Mover = finger(pointer: Int) | arrow

// A point in the window's pixels, and the same point in the view.
pub data Spot { pixel: Vector, in_view: Vector }

// Until it's more than a tap, a finger counts as being where it came down.
data Finger { at: Spot, is_tap: Bool = true }

pub type Strokes {
  down: Map<Int, Finger> = Map(),
  last_arrow_time: F64 = 0.0,
  // The stroke that began last. It's going on while a finger that has joined it is down, or while
  // the arrows that began it keep coming.
  latest: Stroke = Stroke { number: 0 },
  joined: Set<Int> = Set(),
  are_arrows_stroking: Bool = false,
}
  // No stroke outlasts its fingers.
  claim every pointer in @joined { @down.has(pointer) }
  // Only turning a strand makes a finger part of a stroke, or begins one.
  claim every method except [join] {
    @latest == old @latest and every pointer in @joined { (old @joined).has(pointer) }
  }

pub fn Strokes.new() -> Strokes { Strokes {} }

pub fn Strokes.is_any_finger_down(self) -> Bool { not @down.is_empty() }

pub fn Strokes.is_down(self, pointer: Int) -> Bool { @down.has(pointer) }

fn Strokes.are_fingers_stroking(self) -> Bool { not @joined.is_empty() }

// The stroke that a movement would be part of, which is either going on or the next to begin. An
// arrow is part of any that fingers are making, but a finger is never part of the arrows'.
pub fn Strokes.stroke_for(self, mover: Mover) -> Stroke {
  goes_on = @are_fingers_stroking() or (mover == :arrow and @are_arrows_stroking)
  if goes_on { @latest } else { Stroke { number: @latest.number + 1 } }
}

// Whether one stroke is going on both before and after, or none is and the same one comes next.
spec fn is_same_stroke(before: Strokes, after: Strokes) -> Bool {
  after.are_fingers_stroking() == before.are_fingers_stroking()
    and every mover: Mover { after.stroke_for(mover) == before.stroke_for(mover) }
}

// This is for a finger or an arrow that has just turned a strand.
pub fn Strokes.join(edit self, mover: Mover) {
  require mover is not :finger(pointer) or @is_down(pointer)
  claim @stroke_for(mover) == old @stroke_for(mover)
  claim mover == :arrow or @are_fingers_stroking()

  @latest = @stroke_for(mover)
  if mover is :finger(pointer) { @joined.add(pointer) }
  @are_arrows_stroking = not @are_fingers_stroking()
}

// Fingers that are still down have to turn a strand again to join the next stroke.
pub fn Strokes.end(edit self) { (@joined, @are_arrows_stroking) = (Set(), false) }

pub fn Strokes.press(edit self, pointer: Int, at: Spot) {
  claim if not (old @joined).has(pointer) { is_same_stroke(old self, self) }

  // The page may never have heard it lift.
  @lift(pointer)
  @down[pointer] = Finger { at }
}

// Returns where in the view the finger has moved from, or none if it's still a tap.
pub fn Strokes.move(edit self, pointer: Int, to: Spot) -> Vector? {
  // So slips never add up, and a stroke starts from where the finger came down.
  claim if result is none { identical(self, old self) }
  claim is_same_stroke(old self, self)

  Finger { at: from, is_tap } = try @down.get(pointer)
  if is_tap and (to.pixel - from.pixel).length() <= tap_radius { return none }
  @down[pointer] = Finger { at: to, is_tap: false }
  from.in_view
}

pub fn Strokes.lift(edit self, pointer: Int) {
  // The stroke ends just as the last that joined it lifts, whichever others are resting.
  claim @are_fingers_stroking() == any other in old @joined { other != pointer }
  claim if not (old @joined).has(pointer) { is_same_stroke(old self, self) }

  _ = @down.swap_remove(pointer)
  @joined.swap_remove(pointer)
}

pub fn Strokes.lift_all(edit self) { (@down, @joined) = (Map(), Set()) }

// `time` is the key's time stamp, which runs on while the tab is hidden.
pub fn Strokes.press_arrow(edit self, time: F64) {
  if time - @last_arrow_time >= arrow_gap { @are_arrows_stroking = false }
  @last_arrow_time = time
}
