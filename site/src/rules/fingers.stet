// The fingers that are on the picture. A mouse is one while its button is down.
import ./geometry { Vector }

// A finger that stays within this many of the window's pixels of where it came down is a tap.
const tap_radius = 10.0

// A point in the window's pixels, and the same point in the view.
pub data Spot { pixel: Vector, in_view: Vector }

// Until it's more than a tap, a finger counts as being where it came down.
data Finger { at: Spot, is_tap: Bool = true }

// Each is known by its pointer's id.
pub type Fingers { down: Map<Int, Finger> = Map() }

pub fn Fingers.new() -> Fingers { Fingers {} }

pub fn Fingers.are_any_down(self) -> Bool { not @down.is_empty() }

pub fn Fingers.is_down(self, pointer: Int) -> Bool { @down.has(pointer) }

pub fn Fingers.press(edit self, pointer: Int, at: Spot) { @down[pointer] = Finger { at } }

// Returns where in the view the finger has stroked from, or none if it's still a tap.
pub fn Fingers.move(edit self, pointer: Int, to: Spot) -> Vector? {
  // So slips never add up, and a stroke starts from where the finger came down.
  claim if result is none { identical(self, old self) }

  Finger { at: from, is_tap } = try @down.get(pointer)
  if is_tap and (to.pixel - from.pixel).length() <= tap_radius { return none }
  @down[pointer] = Finger { at: to, is_tap: false }
  from.in_view
}

pub fn Fingers.lift(edit self, pointer: Int) { _ = @down.swap_remove(pointer) }
