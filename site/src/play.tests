// What counts as one stroke, and taking it back.
import test_tabs { BrowserTab, becomes_true, wait }
import ./rules/keepsake { Keepsake }
import ./rules/strand { Lie }
import ./rules/wish { strands_lying }
import ./visitor { comb_part, icicles, load, locks, open_page, pixel, point, stage, tap }

with test_tabs

// The world that a reload would bring back.
fn saved(tab: BrowserTab) -> World {
  text = tab.stored(:local, saving.storage_key) else return World(seed)
  World(seed, kept: Keepsake.read(text) else panic("the save is damaged"))
}

fn hairstyle(tab: BrowserTab) -> List<Lie> { saved(tab).keepsake().hairstyle }

// A small window is quicker to draw.
fn wait_unseen(tab: BrowserTab, time: Duration) {
  tab.resize(320, 420)
  wait(time)
  tab.resize(1280, 800)
}

fn open_in_spring() -> BrowserTab {
  tab = open_page()
  tab.resize(320, 420)
  for _ in 0..64 { tab.press("s") }
  expect becomes_true(50s, () => {
    (load(tab), locks(tab), icicles(tab)) == (0, 0, 0) and tab.is_visible("Snow again!")
  })

  tab.resize(1280, 800)
  tab.click("Ruffle")
  tab
}

fn drag(tab: BrowserTab, from: Vector, to: Vector) {
  point(tab, from.x, from.y)
  tab.pointer_down()
  point(tab, to.x, to.y)
  tab.pointer_up()
}

fn put_down(tab: BrowserTab, finger: Int, x: F64, y: F64) {
  tab.finger_down(stage, pixel(x, y).x, pixel(x, y).y, finger: finger)
}

// This checks that the finger turns some strand on its way.
fn slide(tab: BrowserTab, finger: Int, x: F64, y: F64) {
  before = hairstyle(tab)
  tab.finger_move(stage, pixel(x, y).x, pixel(x, y).y, finger: finger)
  expect hairstyle(tab) != before
}

test "Z takes back a slip of the mitten, after a tap, a drag through the sky and a minute" {
  set_time_limit(300s)
  tab = open_in_spring()
  comb_part(tab, :head, :up)
  combed = hairstyle(tab)
  expect strands_lying(saved(tab).monster.coat, :head, :up) == 98
  tab.click("Ruffle")
  drag(tab, xy(-300.0, -730.0), xy(300.0, -730.0))
  expect strands_lying(saved(tab).monster.coat, :head, :up) < 74

  tap(tab, Part.tummy.center)
  drag(tab, xy(600.0, -700.0), xy(600.0, -400.0))
  wait_unseen(tab, 1m)
  tab.press("z")
  expect hairstyle(tab) == combed and visitor.speech(tab) == "All better!"
  wait(3s)
  tab.press("z")
  expect hairstyle(tab) == combed and visitor.speech(tab).starts_with("We shook off")
}

test "a stroke lasts from the first finger down until the last one lifts" {
  set_time_limit(240s)
  tab = open_in_spring()
  tab.click("Comb")
  first = hairstyle(tab)
  put_down(tab, 1, -300.0, -300.0)
  slide(tab, 1, -270.0, -400.0)
  put_down(tab, 2, 300.0, -300.0)
  slide(tab, 2, 290.0, -350.0)
  tab.finger_up(finger: 1)
  wait(2s)
  slide(tab, 2, 270.0, -420.0)
  tab.finger_up(finger: 2)
  tab.press("z")
  expect hairstyle(tab) == first

  put_down(tab, 1, -300.0, -300.0)
  slide(tab, 1, -270.0, -400.0)
  tab.finger_up(finger: 1)
  left_combed = hairstyle(tab)
  put_down(tab, 1, 300.0, -300.0)
  slide(tab, 1, 270.0, -400.0)
  tab.finger_up(finger: 1)
  tab.press("z")
  expect hairstyle(tab) == left_combed
}

// Presses an arrow, checks that it turns some strand, and returns the hairstyle that it leaves.
fn press_arrow(tab: BrowserTab, key: Str) -> List<Lie> {
  before = hairstyle(tab)
  tab.press(key)
  expect hairstyle(tab) != before
  hairstyle(tab)
}

test "Z takes back both ups, and none of the lefts that came two seconds before" {
  set_time_limit(240s)
  tab = open_in_spring()
  tab.press("c")
  for _ in 0..3 {
    wait(500ms)
    _ = press_arrow(tab, "left")
  }

  after_lefts = hairstyle(tab)
  wait(2s)
  _ = press_arrow(tab, "up")
  wait(500ms)
  _ = press_arrow(tab, "up")
  tab.press("z")
  expect hairstyle(tab) == after_lefts
}

test "arrows are one stroke just while each is under a second after the last" {
  set_time_limit(120s)
  (gap, is_hidden) = each((999ms, false), (1001ms, false), (5s, true))
  tab = open_page()
  first = hairstyle(tab)
  _ = press_arrow(tab, "left")
  wait(900ms)
  second = press_arrow(tab, "left")
  if is_hidden { tab.hide() }
  wait(gap)
  if is_hidden { tab.show() }
  _ = press_arrow(tab, "up")
  tab.press("z")
  expect hairstyle(tab) == if gap < 1s { first } else { second }
}

test "arrows and a finger share a stroke only while the finger is down" {
  set_time_limit(120s)
  tab = open_page()
  after_arrow = press_arrow(tab, "left")
  put_down(tab, 1, 0.0, -400.0)
  slide(tab, 1, 60.0, -400.0)
  _ = press_arrow(tab, "up")
  tab.finger_up(finger: 1)
  tab.press("z")
  expect hairstyle(tab) == after_arrow

  drag(tab, xy(0.0, -400.0), xy(60.0, -400.0))
  dragged = hairstyle(tab)

  // A tap between two arrows doesn't part them.
  _ = press_arrow(tab, "down")
  tab.pointer_down()
  tab.pointer_up()
  _ = press_arrow(tab, "down")
  tab.press("z")
  expect hairstyle(tab) == dragged and dragged != after_arrow
}

test "Z in the middle of a stroke takes it back so far, and the rest is a new one" {
  set_time_limit(240s)
  tab = open_in_spring()
  tab.click("Comb")
  first = hairstyle(tab)
  put_down(tab, 1, -150.0, -335.0)
  slide(tab, 1, 0.0, -335.0)
  tab.key_down("z")
  expect hairstyle(tab) == first
  slide(tab, 1, 150.0, -335.0)
  tab.key_repeat("z")
  tab.key_up("z")
  tab.finger_up(finger: 1)
  expect hairstyle(tab) != first
  tab.press("z")
  expect hairstyle(tab) == first
}
