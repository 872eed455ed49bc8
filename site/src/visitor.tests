// What a child does with the page, and reads from it.
import test_tabs { BrowserTab, TestColor, becomes_true, css, open_tab, wait }
import ./picture/camera { Camera }
import ./play
import ./rules/bows { Ribbon, knot_on }
import ./rules/geometry { Vector, xy }
import ./rules/wish { Way }
import ./rules/world { World }
import ./rules/body { Part }

pub const stage = css("canvas")

// Frames are slow to draw without a GPU. At four a second, the simulation still keeps up.
pub fn open_page() -> BrowserTab { set_up(open_tab("/")) }

// The world that `open_page` leaves on the screen.
pub fn opened_world() -> World {
  var world = World(play.seed)
  for _ in 0..30 { world.advance() }
  world
}

pub fn set_up(tab: BrowserTab) -> BrowserTab {
  tab.set_frame_rate(4)
  wait(500ms)
  tab
}

// The number that each match begins with.
pub fn numbers(tab: BrowserTab, selector: Str) -> List<Int> {
  tab.texts(css(selector)).map(text => {
    text.replace("%", "").cut(' ').0.to_int() else panic("there's no number there")
  })
}

pub fn locks(tab: BrowserTab) -> Int { numbers(tab, ".locks")[0] }

pub fn icicles(tab: BrowserTab) -> Int { numbers(tab, ".icicles")[0] }

pub fn spring(tab: BrowserTab) -> Int { numbers(tab, ".spring .number")[0] }

pub fn load(tab: BrowserTab) -> Int { numbers(tab, ".gauges .meter .number")[0] }

// Where a point of the stage is, in a test's usual window.
pub fn pixel(x: F64, y: F64) -> Vector { Camera(1280.0, 800.0).view(1.0).place(xy(x, y)) }

pub fn point(tab: BrowserTab, x: F64, y: F64) { tab.point_at(stage, pixel(x, y).x, pixel(x, y).y) }

pub fn color(tab: BrowserTab, x: F64, y: F64) -> TestColor {
  tab.color_at(stage, pixel(x, y).x, pixel(x, y).y)
}

// Moves the pointer to and fro over all of him.
pub fn sweep(tab: BrowserTab) {
  for row in 0..22 {
    point(tab, if row % 2 == 0 { -440.0 } else { 440.0 }, -820.0 + F64(row) * 36.0)
  }
}

pub fn groom_all_over(tab: BrowserTab) {
  point(tab, 0.0, -820.0)
  tab.pointer_down()
  sweep(tab)
  tab.pointer_up()
}

pub fn speech(tab: BrowserTab) -> Text { tab.texts(css(".speech p"))[0] }

pub fn throw_snowballs(tab: BrowserTab, count: Int, x: F64, y: F64) {
  tab.click("Snowball")
  point(tab, x, y)
  for _ in 0..count {
    tab.pointer_down()
    tab.pointer_up()
  }

  // The next snowball is drawn at the pointer, and would hide the place that was hit.
  point(tab, -600.0, -100.0)
}

// The panel's figure for each part, from his head down.
pub fn part_loads(tab: BrowserTab) -> List<Int> { numbers(tab, ".parts .number") }

// Moves a twin on as the page would in that many of its frames, in a test's usual window.
pub fn run_frames(edit twin: World, frames: Int) {
  for _ in 0..frames * 15 { twin.advance(headroom: Camera(1280.0, 800.0).headroom) }
}

// Peeking shows his strands against his undercoat, so each of the twin's should hide some of that.
pub fn check_strands_shown(tab: BrowserTab, twin: World) {
  joints = twin.monster.coat.strands.filter_map(strand => {
    joint = strand.curve().outer
    is_hidden =
      Part.all[Int(strand.root.part) + 1..].any(nearer => twin.monster.pose.covers(nearer, joint))
    if is_hidden { none } else { some(joint + xy(0.0, twin.view_lift)) }
  })

  expect not joints.any(joint => is_undercoat(tab, joint))
  expect joints.any(joint => is_undercoat(tab, joint + 5.0))
}

fn is_undercoat(tab: BrowserTab, at: Vector) -> Bool {
  seen = color(tab, at.x, at.y)
  (seen.r, seen.g, seen.b) == (0xb5, 0x34, 0x29)
}

// This ends on the frame that's nearest to the top of his third leap.
pub fn bounce_to_the_top(tab: BrowserTab) {
  for _ in 0..2 { tab.press("b") }
  wait(1s)
  tab.press("b")
  wait(750ms)
}

pub fn boxed(tab: BrowserTab) -> Int { numbers(tab, "#boxed")[0] }

// The tool is then moved away, since it's drawn at the pointer.
pub fn tap(tab: BrowserTab, at: Vector) {
  point(tab, at.x, at.y)
  tab.pointer_down()
  tab.pointer_up()
  point(tab, -600.0, -100.0)
}

// Where one of the twin's bows is tied, in the view.
pub fn knot(twin: World, bow: Int) -> Vector {
  strand = twin.bows.all[bow].strand else panic("it's in the box")
  knot_on(twin.monster.coat.strands[strand]) + xy(0.0, twin.view_lift)
}

pub fn ribbon_at(tab: BrowserTab, at: Vector) -> Ribbon? {
  seen = color(tab, at.x, at.y)
  Ribbon.all.first_where(ribbon => ribbon.color == "#{seen.r.hex(2)}{seen.g.hex(2)}{seen.b.hex(2)}")
}

// Combs all of a part one way, as he stands.
pub fn comb_part(tab: BrowserTab, part: Part, way: Way) {
  tab.click("Comb")
  (along, across) = (way.direction * part.radii, way.direction.perpendicular() * part.radii)
  for lane in -4..=4 {
    middle = part.center + across * (F64(lane) * 0.27)
    (from, to) = (middle - along * 1.3, middle + along * 1.3)
    point(tab, from.x, from.y)
    tab.pointer_down()
    point(tab, to.x, to.y)
    tab.pointer_up()
  }

  point(tab, -600.0, -100.0)
}

// Waits for his wish to have the ice off, and grants it.
pub fn bounce_ice_off(tab: BrowserTab) {
  expect becomes_true(6s, () => tab.is_visible("Get the ice off"))
  for _ in 0..2 { tab.press("b") }
  expect becomes_true(3s, () => speech(tab).starts_with("Thank you!"))
}
