// What counts as one stroke, and taking it back.
import random { Rng }
import test_tabs { BrowserTab, becomes_true, css, open_blank_tab, wait }
import ./picture/camera { Camera }
import ./rules/keepsake { Keepsake }
import ./rules/strand { Lie }
import ./rules/wish { strands_lying }
import ./visitor {
  boxed, check_strands_shown, comb_part, icicles, load, locks, open_page, opened_world, pixel,
  point, run_frames, set_up, spring, stage, tap,
}

with test_tabs

// The world that a reload would bring back.
fn saved(tab: BrowserTab) -> World {
  text = tab.stored(:local, saving.storage_key) else return World(seed)
  World(seed, kept: Keepsake.read(text) else panic("the save is damaged"))
}

fn hairstyle(tab: BrowserTab) -> List<Lie> {
  text = tab.stored(:local, saving.storage_key) else return World(seed).keepsake().hairstyle
  Keepsake.read(text)?.hairstyle else panic("the save is damaged")
}

// A small window is quicker to draw.
fn wait_unseen(tab: BrowserTab, time: Duration) {
  tab.resize(320, 420)
  wait(time)
  tab.resize(1280, 800)
}

fn open_in_spring() -> BrowserTab {
  tab = open_page()
  tab.resize(320, 420)
  for _ in 0..64 { tab.press("s") }
  expect becomes_true(50s, () => {
    (load(tab), locks(tab), icicles(tab)) == (0, 0, 0) and tab.is_visible("Snow again!")
  })

  tab.resize(1280, 800)
  tab.click("Ruffle")
  tab
}

fn drag(tab: BrowserTab, from: Vector, to: Vector) {
  point(tab, from.x, from.y)
  tab.pointer_down()
  point(tab, to.x, to.y)
  tab.pointer_up()
}

fn put_down(tab: BrowserTab, finger: Int, x: F64, y: F64) {
  tab.finger_down(stage, pixel(x, y).x, pixel(x, y).y, finger: finger)
}

// This checks that the finger turns some strand on its way.
fn slide(tab: BrowserTab, finger: Int, x: F64, y: F64) {
  before = hairstyle(tab)
  tab.finger_move(stage, pixel(x, y).x, pixel(x, y).y, finger: finger)
  expect hairstyle(tab) != before
}

test "Z takes back a slip of the mitten, after a tap, a drag through the sky and a minute" {
  set_time_limit(300s)
  tab = open_in_spring()
  comb_part(tab, :head, :up)
  combed = hairstyle(tab)
  expect strands_lying(saved(tab).monster.coat, :head, :up) == 98
  tab.click("Ruffle")
  drag(tab, xy(-300.0, -730.0), xy(300.0, -730.0))
  expect strands_lying(saved(tab).monster.coat, :head, :up) < 74

  tap(tab, Part.tummy.center)
  drag(tab, xy(600.0, -700.0), xy(600.0, -400.0))
  wait_unseen(tab, 1m)
  tab.press("z")
  expect hairstyle(tab) == combed and visitor.speech(tab) == "All better!"
  wait(3s)
  tab.press("z")
  expect hairstyle(tab) == combed and visitor.speech(tab).starts_with("We shook off")
}

test "a stroke lasts until the last finger that has joined it lifts" {
  set_time_limit(240s)
  tab = open_in_spring()
  tab.click("Comb")
  first = hairstyle(tab)
  put_down(tab, 1, -300.0, -300.0)
  slide(tab, 1, -270.0, -400.0)
  put_down(tab, 2, 300.0, -300.0)
  slide(tab, 2, 290.0, -350.0)
  tab.finger_up(finger: 1)
  wait(2s)
  slide(tab, 2, 270.0, -420.0)
  tab.finger_up(finger: 2)
  tab.press("z")
  expect hairstyle(tab) == first

  put_down(tab, 1, -300.0, -300.0)
  slide(tab, 1, -270.0, -400.0)
  tab.finger_up(finger: 1)
  left_combed = hairstyle(tab)
  put_down(tab, 1, 300.0, -300.0)
  slide(tab, 1, 270.0, -400.0)
  tab.finger_up(finger: 1)
  tab.press("z")
  expect hairstyle(tab) == left_combed
}

// Presses an arrow, checks that it turns some strand, and returns the hairstyle that it leaves.
fn press_arrow(tab: BrowserTab, key: Str) -> List<Lie> {
  before = hairstyle(tab)
  tab.press(key)
  expect hairstyle(tab) != before
  hairstyle(tab)
}

test "Z takes back both ups, and none of the lefts that came two seconds before" {
  set_time_limit(240s)
  tab = open_in_spring()
  tab.press("c")
  for _ in 0..3 {
    wait(500ms)
    _ = press_arrow(tab, "left")
  }

  after_lefts = hairstyle(tab)
  wait(2s)
  _ = press_arrow(tab, "up")
  wait(500ms)
  _ = press_arrow(tab, "up")
  tab.press("z")
  expect hairstyle(tab) == after_lefts
}

test "arrows are one stroke just while each is under a second after the last" {
  set_time_limit(120s)
  (gap, is_hidden) = each((999ms, false), (1001ms, false), (5s, true))
  tab = open_page()
  first = hairstyle(tab)
  _ = press_arrow(tab, "left")
  wait(900ms)
  second = press_arrow(tab, "left")
  if is_hidden { tab.hide() }
  wait(gap)
  if is_hidden { tab.show() }
  _ = press_arrow(tab, "up")
  tab.press("z")
  expect hairstyle(tab) == if gap < 1s { first } else { second }
}

test "arrows and a finger share a stroke only while the finger is down" {
  set_time_limit(120s)
  tab = open_page()
  after_arrow = press_arrow(tab, "left")
  put_down(tab, 1, 0.0, -400.0)
  slide(tab, 1, 60.0, -400.0)
  _ = press_arrow(tab, "up")
  tab.finger_up(finger: 1)
  tab.press("z")
  expect hairstyle(tab) == after_arrow

  drag(tab, xy(0.0, -400.0), xy(60.0, -400.0))
  dragged = hairstyle(tab)

  // A tap between two arrows doesn't part them.
  _ = press_arrow(tab, "down")
  tab.pointer_down()
  tab.pointer_up()
  _ = press_arrow(tab, "down")
  tab.press("z")
  expect hairstyle(tab) == dragged and dragged != after_arrow
}

test "Z in the middle of a stroke takes it back so far, and the rest is a new one" {
  set_time_limit(240s)
  tab = open_in_spring()
  tab.click("Comb")
  first = hairstyle(tab)
  put_down(tab, 1, -150.0, -335.0)
  slide(tab, 1, 0.0, -335.0)
  tab.key_down("z")
  expect hairstyle(tab) == first
  slide(tab, 1, 150.0, -335.0)
  tab.key_repeat("z")
  tab.key_up("z")
  tab.finger_up(finger: 1)
  expect hairstyle(tab) != first and not tab.is_disabled("Oops")
  tab.click("Oops")
  expect hairstyle(tab) == first
}

// A click would be refused by the test, and not by the page.
fn touch_oops(tab: BrowserTab) {
  tab.finger_down("Oops", 20.0, 20.0, finger: 2)
  tab.finger_up(finger: 2)
}

test "Oops is dimmed until the first stroke, and again once it has taken that back" {
  set_time_limit(120s)
  tab = open_page()
  var twin = opened_world()
  tab.click("Peek")
  touch_oops(tab)
  tab.press("z")
  expect tab.is_disabled("Oops") and tab.stored(:local, saving.storage_key) is none
  expect visitor.speech(tab).starts_with("Hello")

  tab.click("Comb")
  stroke = Stroke { from: xy(90.0, -50.0), to: xy(130.0, -50.0) }
  drag(tab, stroke.from, stroke.to)
  expect not tab.is_disabled("Oops") and hairstyle(tab) != twin.keepsake().hairstyle
  before = spring(tab)
  tab.click("Oops")
  expect hairstyle(tab) == twin.keepsake().hairstyle and visitor.speech(tab) == "All better!"
  expect tab.attribute("Comb", "aria-pressed") == "true" and spring(tab) == before
  expect tab.is_disabled("Oops") and tab.is_focused("Oops")

  // His leg is drawn as if it had never been combed.
  point(tab, -600.0, -100.0)
  wait(2s)
  run_frames(edit twin, 8)
  check_strands_shown(tab, twin)
}

test "a second finger can press Oops while the first is in his fur" {
  set_time_limit(120s)
  tab = open_page()
  first = hairstyle(tab)
  put_down(tab, 1, -150.0, -335.0)
  for x in [0.0, 150.0] {
    slide(tab, 1, x, -335.0)
    touch_oops(tab)
    expect hairstyle(tab) == first and tab.is_disabled("Oops")
  }
}

test "Oops at the top of a leap leaves his bow, and later puts a wish's bar back" {
  set_time_limit(300s)
  tab = open_in_spring()
  first = hairstyle(tab)
  drag(tab, xy(-150.0, -80.0), xy(-80.0, -80.0))
  tab.click("Bow")
  tap(tab, Part.right_arm.center)
  worn = saved(tab).bows
  expect hairstyle(tab) != first and boxed(tab) == 1
  tab.click("Bounce!")
  wait(375ms)
  tab.click("Oops")
  wait(1s)
  expect hairstyle(tab) == first and saved(tab).bows == worn

  expect becomes_true(6s, () => tab.is_visible("Style head up"))
  comb_part(tab, :head, :up)
  expect becomes_true(6s, () => tab.is_visible("Style tummy left"))
  drag(tab, xy(40.0, -300.0), xy(-40.0, -300.0))
  bar = tab.attribute(css(".progress"), "aria-valuenow")
  drag(tab, xy(40.0, -420.0), xy(-40.0, -420.0))
  expect bar != "0" and tab.attribute(css(".progress"), "aria-valuenow") != bar
  tab.click("Oops")
  expect tab.attribute(css(".progress"), "aria-valuenow") == bar
}

test "what Oops gives back is saved, and a reload or a new monster leaves nothing to take back" {
  set_time_limit(240s)
  tab = open_in_spring()
  comb_part(tab, :head, :up)
  combed = hairstyle(tab)
  tab.click("Ruffle")
  drag(tab, xy(-150.0, -335.0), xy(150.0, -335.0))
  tab.click("Oops")
  wait(2s)
  tab.reload()
  _ = set_up(tab)
  expect hairstyle(tab) == combed and tab.is_disabled("Oops")

  for is_reloaded in [true, false] {
    drag(tab, xy(150.0, -335.0), xy(-150.0, -335.0))
    expect not tab.is_disabled("Oops")
    if is_reloaded {
      tab.reload()
      _ = set_up(tab)
    } else {
      for button in ["Help", "New monster", "Yes, start over"] { tab.click(button) }
    }

    before = hairstyle(tab)
    tab.press("z")
    expect tab.is_disabled("Oops") and hairstyle(tab) == before
  }
}

// These are used at pixels of the window. Finger 2 is left free to press Oops.
table Pointer | number: Int {
  mouse       | 0
  finger      | 1
  thumb       | 3
}

fn Pointer.press(self, tab: BrowserTab, at: Vector) {
  if self != :mouse { return tab.finger_down(stage, at.x, at.y, finger: @number) }
  tab.point_at(stage, at.x, at.y)
  tab.pointer_down()
}

fn Pointer.move(self, tab: BrowserTab, to: Vector) {
  if self != :mouse { return tab.finger_move(stage, to.x, to.y, finger: @number) }
  tab.point_at(stage, to.x, to.y)
}

fn Pointer.lift(self, tab: BrowserTab) {
  if self == :mouse { tab.pointer_up() } else { tab.finger_up(finger: @number) }
}

fn Pointer.trace(self, tab: BrowserTab, path: [Vector]) {
  @press(tab, path[0])
  for to in path[1..] { @move(tab, to) }
  @lift(tab)
}

test "a tap that slips one pixel, or ten, doesn't use up Oops" {
  set_time_limit(120s)
  pointer = each(Pointer.mouse, Pointer.finger)
  tab = open_page()
  comb_part(tab, :head, :up)
  combed = hairstyle(tab)
  tab.click("Ruffle")
  drag(tab, xy(-300.0, -730.0), xy(300.0, -730.0))
  spoiled = hairstyle(tab)
  for x in [641.0, 650.0] {
    pointer.trace(tab, [xy(640.0, 450.0), xy(x, 450.0)])
    expect hairstyle(tab) == spoiled
  }

  tab.click("Oops")
  expect hairstyle(tab) == combed and combed != spoiled
}

test "a comb's tap that slips three pixels still splits a lock" {
  set_time_limit(120s)
  tab = open_page()
  coat = opened_world().monster.coat
  in_lock = coat.strands[coat.clumps()[0][0]].curve().outer
  (at, before) = (pixel(in_lock.x, in_lock.y), locks(tab))
  tab.click("Comb")
  each(Pointer.mouse, Pointer.finger).trace(tab, [at, at + xy(3.0, 0.0)])
  expect locks(tab) < before and tab.is_disabled("Oops")
}

test "eleven pixels are a stroke, even one at a time" {
  set_time_limit(120s)
  tab = open_page()
  drag(tab, xy(-300.0, -730.0), xy(300.0, -730.0))
  ruffled = hairstyle(tab)
  each(Pointer.mouse, Pointer.finger).trace(tab, List.filled_by(12, i => xy(F64(640 + i), 450.0)))
  expect hairstyle(tab) != ruffled
  tab.click("Oops")
  expect hairstyle(tab) == ruffled
}

// A step of whole pixels, in any direction, whose length is in this range.
fn step_of(edit rng: Rng, shortest: F64, longest: F64) -> Vector {
  loop {
    step = xy(F64(rng.between(-40, 40)), F64(rng.between(-40, 40)))
    if shortest <= step.length() <= longest { return step }
  }
}

// The browser's sines differ from the tests' in their last digits.
fn lies_like(tab: BrowserTab, twin: World) -> Bool {
  shown = hairstyle(tab)
  for i, lie in twin.keepsake().hairstyle {
    if not (lie.angle.is_near(shown[i].angle, 1e-6) and lie.curl.is_near(shown[i].curl, 1e-6)) {
      return false
    }
  }

  true
}

test "in any window, a press is a still tap until it's over 10 pixels away, and then a stroke" {
  set_time_limit(240s)
  (width, height) = each((568, 260), (820, 1180))
  camera = Camera(F64(width), F64(height))
  tab = open_page()
  tab.resize(width, height)
  var twin = opened_world(), rng = random.new(width)
  for number in 0..24 {
    (is_combed, goes_further) = (rng.below(2) == 0, rng.below(3) == 0)

    // A test's finger takes eight moves to get anywhere, so the twin can only follow a mouse's
    // stroke.
    pointer = if goes_further or rng.below(2) == 0 { Pointer.mouse } else { Pointer.finger }
    middle = camera.view(1.0).place(Part.all[rng.below(4)].center)
    start = xy(middle.x.round(), middle.y.round())
    var path = [start] + List.filled_by(3, _ => start + step_of(edit rng, 1.0, 10.0))
    var meant: List<Vector> = [start, start]
    if goes_further {
      // Coming back doesn't make it a tap again.
      rest = [start + step_of(edit rng, 10.01, 12.0), start + step_of(edit rng, 1.0, 10.0)]
      path.extend(rest)
      meant.extend(rest)
    }

    tab.press(if is_combed { "c" } else { "r" })
    pointer.trace(tab, path)
    for i in 1..meant.size {
      (from, to) = (camera.on_stage(meant[i - 1]), camera.on_stage(meant[i]))
      stroke = Stroke { from, to, gesture: :fingers(number) }
      if is_combed { twin.comb(stroke) } else { twin.ruffle(stroke) }
    }

    if rng.below(4) == 0 {
      tab.press("z")
      twin.take_back()
    }

    expect lies_like(tab, twin) and tab.is_disabled("Oops") == not twin.can_take_back()
    expect locks(tab) == twin.monster.coat.clumps().size and spring(tab) == twin.thaw.percent()
  }
}

test "with a thumb resting on the screen, Oops takes back only the slip" {
  set_time_limit(300s)
  (is_on_leg, lifts_first) = each((false, true), (true, false))
  tab = open_blank_tab()
  tab.add_touch_screen()
  tab.resize(1180, 820)
  tab.visit("/")
  _ = set_up(tab)
  view = Camera(1180.0, 820.0).view(1.0)
  thumb = if is_on_leg { view.place(Part.left_leg.center) } else { xy(8.0, 500.0) }
  Pointer.thumb.press(tab, thumb)
  tab.press("c")
  for lane in -4..=4 {
    x = F64(lane) * 55.0
    Pointer.finger.trace(tab, [view.place(xy(x, -480.0)), view.place(xy(x, -820.0))])
    if is_on_leg and lane % 3 == 0 { Pointer.thumb.move(tab, thumb + xy(F64(lane), 0.0)) }

    wait(2s)
  }

  combed = hairstyle(tab)
  tab.press("r")
  Pointer.finger.trace(tab, [view.place(xy(-300.0, -730.0)), view.place(xy(300.0, -730.0))])
  expect hairstyle(tab) != combed
  if lifts_first { Pointer.thumb.lift(tab) }
  touch_oops(tab)
  expect hairstyle(tab) == combed
}

test "arrows ignore a resting finger, and one that has combed keeps a stroke going" {
  set_time_limit(120s)
  tab = open_page()
  put_down(tab, 3, 0.0, -335.0)
  tab.press("c")
  after_left = press_arrow(tab, "left")
  wait(2s)
  _ = press_arrow(tab, "up")
  tab.press("z")
  expect hairstyle(tab) == after_left

  put_down(tab, 1, -300.0, -300.0)
  slide(tab, 1, -270.0, -400.0)
  for x in [270.0, 320.0] {
    put_down(tab, 2, 300.0, -300.0)
    slide(tab, 2, x, -400.0)
    tab.finger_up(finger: 2)
  }

  for finger in [1, 3] { tab.finger_up(finger: finger) }
  tab.click("Oops")
  expect hairstyle(tab) == after_left
}

// What Oops should give back, worked out from nothing but who turned a strand, and when.
data Model {
  kept: List<Lie>? = none,
  joined: Set<Pointer> = Set(),
  is_arrows_stroke: Bool = false,
  since_arrow: Duration = 1m,
}

fn Model.turned_by(edit self, pointer: Pointer, before: [Lie]) {
  if @joined.is_empty() { @kept = before.list() }
  @joined.add(pointer)
  @is_arrows_stroke = false
}

fn Model.press_arrow(edit self, before: [Lie], has_turned: Bool) {
  if @since_arrow >= 1s { @is_arrows_stroke = false }
  @since_arrow = 0s
  if has_turned and @joined.is_empty() and not @is_arrows_stroke {
    (@kept, @is_arrows_stroke) = (some(before.list()), true)
  }
}

test "whichever fingers rest, tap, stroke or lift among the arrows, Oops agrees with a model" {
  set_time_limit(240s)
  var rng = random.new(each(0..3)), model = Model {}, down = Map<Pointer, Vector>()
  tab = open_page()
  tab.resize(568, 260)

  // Two of these are on his tummy, and two in the sky.
  places = [xy(270.0, 150.0), xy(300.0, 165.0), xy(440.0, 90.0), xy(470.0, 85.0)]
  for _ in 0..100 {
    (before, pointer, place) = (hairstyle(tab), Pointer.all[rng.below(3)], places[rng.below(4)])
    match (rng.below(12), down.get(pointer)) {
      (0, _) => {
        tab.press("z")
        expect hairstyle(tab) == (model.kept else before)
        model = Model { since_arrow: model.since_arrow }
      }
      (1 | 2, _) => {
        tab.press(["left", "right", "up", "down"][rng.below(4)])
        model.press_arrow(before, has_turned: hairstyle(tab) != before)
      }
      (3, _) => {
        wait(750ms)
        model.since_arrow += 750ms
      }
      (_, none) => {
        pointer.press(tab, place)
        down[pointer] = place
      }
      (4..=7, some(start)) => {
        pointer.move(tab, if place == start { start + xy(3.0, 0.0) } else { place })
        if hairstyle(tab) != before { model.turned_by(pointer, before) }
      }
      else => {
        pointer.lift(tab)
        _ = down.swap_remove(pointer)
        model.joined.swap_remove(pointer)
      }
    }

    expect tab.is_disabled("Oops") == (model.kept is none)
  }
}

test "after Oops, a finger that stays down has to turn a strand to join the next stroke" {
  set_time_limit(120s)
  tab = open_page()
  put_down(tab, 1, -150.0, -335.0)
  slide(tab, 1, -100.0, -335.0)
  tab.press("z")
  drag(tab, xy(0.0, -400.0), xy(60.0, -400.0))
  dragged = hairstyle(tab)
  drag(tab, xy(0.0, -300.0), xy(60.0, -300.0))
  tab.press("z")
  expect hairstyle(tab) == dragged
}

test "a stroke ends if the child leaves the tab with the button down" {
  set_time_limit(120s)
  tab = open_page()
  Pointer.mouse.press(tab, xy(600.0, 450.0))
  Pointer.mouse.move(tab, xy(680.0, 450.0))
  dragged = hairstyle(tab)
  tab.hide()
  tab.show()
  Pointer.finger.trace(tab, [xy(640.0, 400.0), xy(640.0, 500.0)])
  tab.press("z")
  expect hairstyle(tab) == dragged
}
