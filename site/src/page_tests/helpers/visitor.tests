// What a child does with the page.
import test_tabs { BrowserTab, becomes_true, css, open_tab, wait }
import ../../picture/camera { Camera }
import ../../rules/body { Part }
import ../../rules/geometry { Vector, xy }
import ../../rules/wish { Way }
import ./readings { icicles, kept, load, locks, speech, yellow_spots }

pub const stage = css("canvas")

// Frames are slow to draw without a GPU. At four a second, the simulation still keeps up.
pub fn open_page() -> BrowserTab { set_up(open_tab("/")) }

pub fn set_up(tab: BrowserTab) -> BrowserTab {
  tab.set_frame_rate(4)
  wait(500ms)
  tab
}

pub fn open_in_spring() -> BrowserTab {
  tab = open_page()
  hurry(tab, () => {
    for _ in 0..64 { tab.press("s") }
    expect becomes_true(50s, () => {
      (load(tab), locks(tab), icicles(tab)) == (0, 0, 0) and tab.is_visible("Snow again!")
    })
  })

  tab.click("Ruffle")
  tab
}

// Takes steps that only wait or press keys in the smallest window, where frames are quickest to
// draw, and then goes back to the usual one.
pub fn hurry(tab: BrowserTab, steps: fn()) {
  tab.resize(320, 420)
  steps()
  tab.resize(1280, 800)
}

// Where a point of the stage is, in a test's usual window.
pub fn pixel(x: F64, y: F64) -> Vector { Camera(1280.0, 800.0).view(1.0).place(xy(x, y)) }

// These are used at pixels of the window.
pub table Pointer | number: Int {
  mouse           | 0
  finger          | 1
  second_finger   | 2
  thumb           | 3
}

pub fn Pointer.press(self, tab: BrowserTab, at: Vector) {
  if self != :mouse { return tab.finger_down(stage, at.x, at.y, finger: @number) }
  tab.point_at(stage, at.x, at.y)
  tab.pointer_down()
}

pub fn Pointer.move(self, tab: BrowserTab, to: Vector) {
  if self != :mouse { return tab.finger_move(stage, to.x, to.y, finger: @number) }
  tab.point_at(stage, to.x, to.y)
}

pub fn Pointer.lift(self, tab: BrowserTab) {
  if self == :mouse { tab.pointer_up() } else { tab.finger_up(finger: @number) }
}

pub fn point(tab: BrowserTab, x: F64, y: F64) { Pointer.mouse.move(tab, pixel(x, y)) }

// Presses at the first of these pixels, moves through the rest, and lifts.
pub fn drag(tab: BrowserTab, path: [Vector], using: Pointer = :mouse) {
  using.press(tab, path[0])
  for to in path[1..] { using.move(tab, to) }
  using.lift(tab)
}

// The tool is then moved away, since it's drawn at the pointer.
pub fn tap(tab: BrowserTab, at: Vector) {
  drag(tab, [pixel(at.x, at.y)])
  point(tab, -600.0, -100.0)
}

// Taps a button with a spare finger, which leaves every `Pointer` where it is. Unlike a click, it
// isn't refused by the test if the button is dimmed.
pub fn touch(tab: BrowserTab, button: Str) {
  tab.finger_down(button, 20.0, 20.0, finger: 4)
  tab.finger_up(finger: 4)
}

// Takes a step, and checks that it turns some strand.
pub fn check_turns_fur(tab: BrowserTab, step: fn()) {
  before = kept(tab).hairstyle
  step()
  expect kept(tab).hairstyle != before
}

// Moves the pointer to and fro over all of him.
pub fn sweep(tab: BrowserTab) {
  for row in 0..22 {
    point(tab, if row % 2 == 0 { -440.0 } else { 440.0 }, -820.0 + F64(row) * 36.0)
  }
}

pub fn groom_all_over(tab: BrowserTab) {
  Pointer.mouse.press(tab, pixel(0.0, -820.0))
  sweep(tab)
  Pointer.mouse.lift(tab)
}

// Combs all of a part one way, as he stands.
pub fn comb_part(tab: BrowserTab, part: Part, way: Way) {
  tab.click("Comb")
  (along, across) = (way.direction * part.radii, way.direction.perpendicular() * part.radii)
  for lane in -4..=4 {
    middle = part.center + across * (F64(lane) * 0.27)
    (from, to) = (middle - along * 1.3, middle + along * 1.3)
    drag(tab, [pixel(from.x, from.y), pixel(to.x, to.y)])
  }

  point(tab, -600.0, -100.0)
}

pub fn comb_bib_up(tab: BrowserTab) {
  expect yellow_spots(tab, -180.0) >= 3
  tab.click("Comb")
  for x in [-50.0, 0.0, 50.0] { drag(tab, [pixel(x, -170.0), pixel(x, -400.0)]) }
}

pub fn throw_snowballs(tab: BrowserTab, count: Int, x: F64, y: F64) {
  tab.click("Snowball")
  point(tab, x, y)
  for _ in 0..count {
    tab.pointer_down()
    tab.pointer_up()
  }

  // The next snowball is drawn at the pointer, and would hide the place that was hit.
  point(tab, -600.0, -100.0)
}

// This ends on the frame that's nearest to the top of his third leap.
pub fn bounce_to_the_top(tab: BrowserTab) {
  for _ in 0..2 { tab.press("b") }
  wait(1s)
  tab.press("b")
  wait(750ms)
}

// Waits for his wish to have the ice off, and grants it.
pub fn bounce_ice_off(tab: BrowserTab) {
  expect becomes_true(6s, () => tab.is_visible("Get the ice off"))
  for _ in 0..2 { tab.press("b") }
  expect becomes_true(3s, () => speech(tab).starts_with("Thank you!"))
}

// His legs are at -112 and 112.
pub fn clip_bow(tab: BrowserTab, x: F64) {
  tab.click("Bow")
  tap(tab, xy(x, -80.0))
}

pub fn ask_for_new_monster(tab: BrowserTab) {
  for button in ["Help", "New monster"] { tab.click(button) }
}
