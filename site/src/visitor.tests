// What a child does with the page, and reads from it.
import test_tabs { BrowserTab, TestColor, becomes_true, css, open_tab, wait }
import ./picture/camera { Camera }
import ./play
import ./rules/body { Part }
import ./rules/bows { Ribbon, knot_on }
import ./rules/geometry { Vector, xy }
import ./rules/keepsake { Keepsake }
import ./rules/wish { Way }
import ./rules/world { World }
import ./saving { storage_key }

pub const stage = css("canvas")

// Frames are slow to draw without a GPU. At four a second, the simulation still keeps up.
pub fn open_page() -> BrowserTab { set_up(open_tab("/")) }

// The world that `open_page` leaves on the screen.
pub fn opened_world() -> World {
  var world = World(play.seed)
  for _ in 0..30 { world.advance() }
  world
}

pub fn set_up(tab: BrowserTab) -> BrowserTab {
  tab.set_frame_rate(4)
  wait(500ms)
  tab
}

// Takes steps that only wait or press keys in the smallest window, where frames are quickest to
// draw, and then goes back to the usual one.
pub fn hurry(tab: BrowserTab, steps: fn()) {
  tab.resize(320, 420)
  steps()
  tab.resize(1280, 800)
}

// The save as it's written, or none if there's none.
pub fn stored(tab: BrowserTab) -> Text? { tab.stored(:local, storage_key) }

// The hairstyle and bows that a reload would bring back.
pub fn kept(tab: BrowserTab) -> Keepsake {
  text = stored(tab) else return World(play.seed).keepsake()
  Keepsake.read(text) else panic("the save is damaged")
}

// The number that each match begins with.
pub fn numbers(tab: BrowserTab, selector: Str) -> List<Int> {
  tab.texts(css(selector)).map(text => {
    text.replace("%", "").cut(' ').0.to_int() else panic("there's no number there")
  })
}

pub fn locks(tab: BrowserTab) -> Int { numbers(tab, ".locks")[0] }

pub fn icicles(tab: BrowserTab) -> Int { numbers(tab, ".icicles")[0] }

pub fn spring(tab: BrowserTab) -> Int { numbers(tab, ".spring .number")[0] }

pub fn load(tab: BrowserTab) -> Int { numbers(tab, ".gauges .meter .number")[0] }

// Where a point of the stage is, in a test's usual window.
pub fn pixel(x: F64, y: F64) -> Vector { Camera(1280.0, 800.0).view(1.0).place(xy(x, y)) }

pub fn point(tab: BrowserTab, x: F64, y: F64) { Pointer.mouse.move(tab, pixel(x, y)) }

pub fn color(tab: BrowserTab, x: F64, y: F64) -> TestColor {
  tab.color_at(stage, pixel(x, y).x, pixel(x, y).y)
}

// These are used at pixels of the window.
pub table Pointer | number: Int {
  mouse           | 0
  finger          | 1
  second_finger   | 2
  thumb           | 3
}

pub fn Pointer.press(self, tab: BrowserTab, at: Vector) {
  if self != :mouse { return tab.finger_down(stage, at.x, at.y, finger: @number) }
  tab.point_at(stage, at.x, at.y)
  tab.pointer_down()
}

pub fn Pointer.move(self, tab: BrowserTab, to: Vector) {
  if self != :mouse { return tab.finger_move(stage, to.x, to.y, finger: @number) }
  tab.point_at(stage, to.x, to.y)
}

pub fn Pointer.lift(self, tab: BrowserTab) {
  if self == :mouse { tab.pointer_up() } else { tab.finger_up(finger: @number) }
}

// Presses at the first of these pixels, moves through the rest, and lifts.
pub fn drag(tab: BrowserTab, path: [Vector], using: Pointer = :mouse) {
  using.press(tab, path[0])
  for to in path[1..] { using.move(tab, to) }
  using.lift(tab)
}

// Taps a button with a spare finger, which leaves every `Pointer` where it is. Unlike a click, it
// isn't refused by the test if the button is dimmed.
pub fn touch(tab: BrowserTab, button: Str) {
  tab.finger_down(button, 20.0, 20.0, finger: 4)
  tab.finger_up(finger: 4)
}

// Moves the pointer to and fro over all of him.
pub fn sweep(tab: BrowserTab) {
  for row in 0..22 {
    point(tab, if row % 2 == 0 { -440.0 } else { 440.0 }, -820.0 + F64(row) * 36.0)
  }
}

pub fn groom_all_over(tab: BrowserTab) {
  Pointer.mouse.press(tab, pixel(0.0, -820.0))
  sweep(tab)
  Pointer.mouse.lift(tab)
}

pub fn speech(tab: BrowserTab) -> Text { tab.texts(css(".speech p"))[0] }

pub fn throw_snowballs(tab: BrowserTab, count: Int, x: F64, y: F64) {
  tab.click("Snowball")
  point(tab, x, y)
  for _ in 0..count {
    tab.pointer_down()
    tab.pointer_up()
  }

  // The next snowball is drawn at the pointer, and would hide the place that was hit.
  point(tab, -600.0, -100.0)
}

// The panel's figure for each part, from his head down.
pub fn part_loads(tab: BrowserTab) -> List<Int> { numbers(tab, ".parts .number") }

// Moves a twin on as the page would in that many of its frames, in a test's usual window.
pub fn run_frames(edit twin: World, frames: Int) {
  for _ in 0..frames * 15 { twin.advance(headroom: Camera(1280.0, 800.0).headroom) }
}

// Peeking shows his strands against his undercoat, so each of the twin's should hide some of that.
pub fn check_strands_shown(tab: BrowserTab, twin: World) {
  joints = twin.monster.coat.strands.filter_map(strand => {
    joint = strand.curve().outer
    is_hidden =
      Part.all[Int(strand.root.part) + 1..].any(nearer => twin.monster.pose.covers(nearer, joint))
    if is_hidden { none } else { some(joint + xy(0.0, twin.view_lift)) }
  })

  expect not joints.any(joint => is_undercoat(tab, joint))
  expect joints.any(joint => is_undercoat(tab, joint + 5.0))
}

fn is_undercoat(tab: BrowserTab, at: Vector) -> Bool {
  seen = color(tab, at.x, at.y)
  (seen.r, seen.g, seen.b) == (0xb5, 0x34, 0x29)
}

// This ends on the frame that's nearest to the top of his third leap.
pub fn bounce_to_the_top(tab: BrowserTab) {
  for _ in 0..2 { tab.press("b") }
  wait(1s)
  tab.press("b")
  wait(750ms)
}

// Does the same to a twin.
pub fn bounce_twin_to_the_top(edit twin: World) {
  for _ in 0..2 { twin.bounce() }
  run_frames(edit twin, 4)
  twin.bounce()
  run_frames(edit twin, 3)
}

pub fn boxed(tab: BrowserTab) -> Int { numbers(tab, "#boxed")[0] }

// The tool is then moved away, since it's drawn at the pointer.
pub fn tap(tab: BrowserTab, at: Vector) {
  drag(tab, [pixel(at.x, at.y)])
  point(tab, -600.0, -100.0)
}

// Where one of the twin's bows is tied, in the view.
pub fn knot(twin: World, bow: Int) -> Vector {
  strand = twin.bows.all[bow].strand else panic("it's in the box")
  knot_on(twin.monster.coat.strands[strand]) + xy(0.0, twin.view_lift)
}

pub fn ribbon_at(tab: BrowserTab, at: Vector) -> Ribbon? {
  seen = color(tab, at.x, at.y)
  Ribbon.all.first_where(ribbon => ribbon.color == "#{seen.r.hex(2)}{seen.g.hex(2)}{seen.b.hex(2)}")
}

// Combs all of a part one way, as he stands.
pub fn comb_part(tab: BrowserTab, part: Part, way: Way) {
  tab.click("Comb")
  (along, across) = (way.direction * part.radii, way.direction.perpendicular() * part.radii)
  for lane in -4..=4 {
    middle = part.center + across * (F64(lane) * 0.27)
    (from, to) = (middle - along * 1.3, middle + along * 1.3)
    drag(tab, [pixel(from.x, from.y), pixel(to.x, to.y)])
  }

  point(tab, -600.0, -100.0)
}

// Waits for his wish to have the ice off, and grants it.
pub fn bounce_ice_off(tab: BrowserTab) {
  expect becomes_true(6s, () => tab.is_visible("Get the ice off"))
  for _ in 0..2 { tab.press("b") }
  expect becomes_true(3s, () => speech(tab).starts_with("Thank you!"))
}
