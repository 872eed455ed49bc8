// What counts as one stroke, and taking it back.
import random { Rng }
import test_tabs { BrowserTab, becomes_true, css, open_blank_tab, wait }
import ./picture/camera { Camera }
import ./rules/strand { Lie }
import ./rules/wish { strands_lying }
import ./visitor {
  Pointer, boxed, check_strands_shown, comb_part, drag, hurry, icicles, kept, load, locks,
  open_page, opened_world, pixel, point, run_frames, set_up, spring, stored, tap, touch,
}

with test_tabs

fn open_in_spring() -> BrowserTab {
  tab = open_page()
  hurry(tab, () => {
    for _ in 0..64 { tab.press("s") }
    expect becomes_true(50s, () => {
      (load(tab), locks(tab), icicles(tab)) == (0, 0, 0) and tab.is_visible("Snow again!")
    })
  })

  tab.click("Ruffle")
  tab
}

// Takes a step, and checks that it turns some strand.
fn check_turns_fur(tab: BrowserTab, step: fn()) {
  before = kept(tab).hairstyle
  step()
  expect kept(tab).hairstyle != before
}

fn lying_up_on_head(tab: BrowserTab) -> Int {
  strands_lying(World(seed, kept: kept(tab)).monster.coat, :head, :up)
}

test "Z takes back a slip of the mitten, after a tap, a drag through the sky and a minute" {
  set_time_limit(300s)
  tab = open_in_spring()
  comb_part(tab, :head, :up)
  combed = kept(tab).hairstyle
  expect lying_up_on_head(tab) == 98
  tab.click("Ruffle")
  drag(tab, [pixel(-300.0, -730.0), pixel(300.0, -730.0)])
  expect lying_up_on_head(tab) < 74

  tap(tab, Part.tummy.center)
  drag(tab, [pixel(600.0, -700.0), pixel(600.0, -400.0)])
  hurry(tab, () => wait(1m))
  tab.press("z")
  expect kept(tab).hairstyle == combed and visitor.speech(tab) == "All better!"
  wait(3s)
  tab.press("z")
  expect kept(tab).hairstyle == combed and visitor.speech(tab).starts_with("We shook off")
}

test "a stroke lasts until the last finger that has joined it lifts" {
  set_time_limit(240s)
  tab = open_in_spring()
  tab.click("Comb")
  first = kept(tab).hairstyle
  Pointer.finger.press(tab, pixel(-300.0, -300.0))
  check_turns_fur(tab, () => Pointer.finger.move(tab, pixel(-270.0, -400.0)))
  Pointer.second_finger.press(tab, pixel(300.0, -300.0))
  check_turns_fur(tab, () => Pointer.second_finger.move(tab, pixel(290.0, -350.0)))
  Pointer.finger.lift(tab)
  wait(2s)
  check_turns_fur(tab, () => Pointer.second_finger.move(tab, pixel(270.0, -420.0)))
  Pointer.second_finger.lift(tab)
  tab.press("z")
  expect kept(tab).hairstyle == first

  Pointer.finger.press(tab, pixel(-300.0, -300.0))
  check_turns_fur(tab, () => Pointer.finger.move(tab, pixel(-270.0, -400.0)))
  Pointer.finger.lift(tab)
  left_combed = kept(tab).hairstyle
  Pointer.finger.press(tab, pixel(300.0, -300.0))
  check_turns_fur(tab, () => Pointer.finger.move(tab, pixel(270.0, -400.0)))
  Pointer.finger.lift(tab)
  tab.press("z")
  expect kept(tab).hairstyle == left_combed
}

test "Z takes back both ups, and none of the lefts that came two seconds before" {
  set_time_limit(240s)
  tab = open_in_spring()
  tab.press("c")
  for _ in 0..3 {
    wait(500ms)
    check_turns_fur(tab, () => tab.press("left"))
  }

  after_lefts = kept(tab).hairstyle
  wait(2s)
  check_turns_fur(tab, () => tab.press("up"))
  wait(500ms)
  check_turns_fur(tab, () => tab.press("up"))
  tab.press("z")
  expect kept(tab).hairstyle == after_lefts
}

test "arrows are one stroke just while each is under a second after the last" {
  set_time_limit(120s)
  (gap, is_hidden) = each((999ms, false), (1001ms, false), (5s, true))
  tab = open_page()
  first = kept(tab).hairstyle
  check_turns_fur(tab, () => tab.press("left"))
  wait(900ms)
  check_turns_fur(tab, () => tab.press("left"))
  second = kept(tab).hairstyle
  if is_hidden { tab.hide() }
  wait(gap)
  if is_hidden { tab.show() }
  check_turns_fur(tab, () => tab.press("up"))
  tab.press("z")
  expect kept(tab).hairstyle == if gap < 1s { first } else { second }
}

test "arrows and a finger share a stroke only while the finger is down" {
  set_time_limit(120s)
  tab = open_page()
  check_turns_fur(tab, () => tab.press("left"))
  after_arrow = kept(tab).hairstyle
  Pointer.finger.press(tab, pixel(0.0, -400.0))
  check_turns_fur(tab, () => Pointer.finger.move(tab, pixel(60.0, -400.0)))
  check_turns_fur(tab, () => tab.press("up"))
  Pointer.finger.lift(tab)
  tab.press("z")
  expect kept(tab).hairstyle == after_arrow

  drag(tab, [pixel(0.0, -400.0), pixel(60.0, -400.0)])
  dragged = kept(tab).hairstyle

  // A tap between two arrows doesn't part them.
  check_turns_fur(tab, () => tab.press("down"))
  tab.pointer_down()
  tab.pointer_up()
  check_turns_fur(tab, () => tab.press("down"))
  tab.press("z")
  expect kept(tab).hairstyle == dragged and dragged != after_arrow
}

test "Z in the middle of a stroke takes it back so far, and the rest is a new one" {
  set_time_limit(240s)
  tab = open_in_spring()
  tab.click("Comb")
  first = kept(tab).hairstyle
  Pointer.finger.press(tab, pixel(-150.0, -335.0))
  check_turns_fur(tab, () => Pointer.finger.move(tab, pixel(0.0, -335.0)))
  tab.key_down("z")
  expect kept(tab).hairstyle == first
  check_turns_fur(tab, () => Pointer.finger.move(tab, pixel(150.0, -335.0)))
  tab.key_repeat("z")
  tab.key_up("z")
  Pointer.finger.lift(tab)
  expect kept(tab).hairstyle != first and not tab.is_disabled("Oops")
  tab.click("Oops")
  expect kept(tab).hairstyle == first
}

test "Oops is dimmed until the first stroke, and again once it has taken that back" {
  set_time_limit(120s)
  tab = open_page()
  var twin = opened_world()
  tab.click("Peek")
  touch(tab, "Oops")
  tab.press("z")
  expect tab.is_disabled("Oops") and stored(tab) is none
  expect visitor.speech(tab).starts_with("Hello")

  tab.click("Comb")
  drag(tab, [pixel(90.0, -50.0), pixel(130.0, -50.0)])
  expect not tab.is_disabled("Oops") and kept(tab).hairstyle != twin.keepsake().hairstyle
  before = spring(tab)
  tab.click("Oops")
  expect kept(tab).hairstyle == twin.keepsake().hairstyle and visitor.speech(tab) == "All better!"
  expect tab.attribute("Comb", "aria-pressed") == "true" and spring(tab) == before
  expect tab.is_disabled("Oops") and tab.is_focused("Oops")

  // His leg is drawn as if it had never been combed.
  point(tab, -600.0, -100.0)
  wait(2s)
  run_frames(edit twin, 8)
  check_strands_shown(tab, twin)
}

test "a second finger can press Oops while the first is in his fur" {
  set_time_limit(120s)
  tab = open_page()
  first = kept(tab).hairstyle
  Pointer.finger.press(tab, pixel(-150.0, -335.0))
  for x in [0.0, 150.0] {
    check_turns_fur(tab, () => Pointer.finger.move(tab, pixel(x, -335.0)))
    touch(tab, "Oops")
    expect kept(tab).hairstyle == first and tab.is_disabled("Oops")
  }
}

test "Oops at the top of a leap leaves his bow, and later puts a wish's bar back" {
  set_time_limit(300s)
  tab = open_in_spring()
  first = kept(tab).hairstyle
  drag(tab, [pixel(-150.0, -80.0), pixel(-80.0, -80.0)])
  tab.click("Bow")
  tap(tab, Part.right_arm.center)
  worn = kept(tab).bows
  expect kept(tab).hairstyle != first and boxed(tab) == 1
  tab.click("Bounce!")
  wait(375ms)
  tab.click("Oops")
  wait(1s)
  expect kept(tab).hairstyle == first and kept(tab).bows == worn

  expect becomes_true(6s, () => tab.is_visible("Style head up"))
  comb_part(tab, :head, :up)
  expect becomes_true(6s, () => tab.is_visible("Style tummy left"))
  drag(tab, [pixel(40.0, -300.0), pixel(-40.0, -300.0)])
  bar = tab.attribute(css(".progress"), "aria-valuenow")
  drag(tab, [pixel(40.0, -420.0), pixel(-40.0, -420.0)])
  expect bar != "0" and tab.attribute(css(".progress"), "aria-valuenow") != bar
  tab.click("Oops")
  expect tab.attribute(css(".progress"), "aria-valuenow") == bar
}

test "what Oops gives back is saved, and a reload or a new monster leaves nothing to take back" {
  set_time_limit(240s)
  tab = open_in_spring()
  comb_part(tab, :head, :up)
  combed = kept(tab).hairstyle
  tab.click("Ruffle")
  drag(tab, [pixel(-150.0, -335.0), pixel(150.0, -335.0)])
  tab.click("Oops")
  wait(2s)
  tab.reload()
  _ = set_up(tab)
  expect kept(tab).hairstyle == combed and tab.is_disabled("Oops")

  for is_reloaded in [true, false] {
    drag(tab, [pixel(150.0, -335.0), pixel(-150.0, -335.0)])
    expect not tab.is_disabled("Oops")
    if is_reloaded {
      tab.reload()
      _ = set_up(tab)
    } else {
      for button in ["Help", "New monster", "Yes, start over"] { tab.click(button) }
    }

    before = kept(tab).hairstyle
    tab.press("z")
    expect tab.is_disabled("Oops") and kept(tab).hairstyle == before
  }
}

test "a tap that slips one pixel, or ten, doesn't use up Oops" {
  set_time_limit(120s)
  pointer = each(Pointer.mouse, Pointer.finger)
  tab = open_page()
  comb_part(tab, :head, :up)
  combed = kept(tab).hairstyle
  tab.click("Ruffle")
  drag(tab, [pixel(-300.0, -730.0), pixel(300.0, -730.0)])
  spoiled = kept(tab).hairstyle
  for x in [641.0, 650.0] {
    drag(tab, [xy(640.0, 450.0), xy(x, 450.0)], using: pointer)
    expect kept(tab).hairstyle == spoiled
  }

  tab.click("Oops")
  expect kept(tab).hairstyle == combed and combed != spoiled
}

test "a comb's tap that slips three pixels still splits a lock" {
  set_time_limit(120s)
  tab = open_page()
  coat = opened_world().monster.coat
  in_lock = coat.strands[coat.clumps()[0][0]].curve().outer
  (at, before) = (pixel(in_lock.x, in_lock.y), locks(tab))
  tab.click("Comb")
  drag(tab, [at, at + xy(3.0, 0.0)], using: each(Pointer.mouse, Pointer.finger))
  expect locks(tab) < before and tab.is_disabled("Oops")
}

test "eleven pixels are a stroke, even one at a time" {
  set_time_limit(120s)
  tab = open_page()
  drag(tab, [pixel(-300.0, -730.0), pixel(300.0, -730.0)])
  ruffled = kept(tab).hairstyle
  drag(
    tab,
    List.filled_by(12, i => xy(F64(640 + i), 450.0)),
    using: each(Pointer.mouse, Pointer.finger),
  )
  expect kept(tab).hairstyle != ruffled
  tab.click("Oops")
  expect kept(tab).hairstyle == ruffled
}

// A step of whole pixels, in any direction, whose length is in this range.
fn step_of(edit rng: Rng, shortest: F64, longest: F64) -> Vector {
  loop {
    step = xy(F64(rng.between(-40, 40)), F64(rng.between(-40, 40)))
    if shortest <= step.length() <= longest { return step }
  }
}

// The browser's sines differ from the tests' in their last digits.
fn lies_like(tab: BrowserTab, twin: World) -> Bool {
  shown = kept(tab).hairstyle
  for i, lie in twin.keepsake().hairstyle {
    if not (lie.angle.is_near(shown[i].angle, 1e-6) and lie.curl.is_near(shown[i].curl, 1e-6)) {
      return false
    }
  }

  true
}

test "in any window, a press is a still tap until it's over 10 pixels away, and then a stroke" {
  set_time_limit(240s)
  (width, height) = each((568, 260), (820, 1180))
  camera = Camera(F64(width), F64(height))
  tab = open_page()
  tab.resize(width, height)
  var twin = opened_world(), rng = random.new(width)
  for number in 0..24 {
    (is_combed, goes_further) = (rng.below(2) == 0, rng.below(3) == 0)

    // A test's finger takes eight moves to get anywhere, so the twin can only follow a mouse's
    // stroke.
    pointer = if goes_further or rng.below(2) == 0 { Pointer.mouse } else { Pointer.finger }
    middle = camera.view(1.0).place(Part.all[rng.below(4)].center)
    start = xy(middle.x.round(), middle.y.round())
    var path = [start] + List.filled_by(3, _ => start + step_of(edit rng, 1.0, 10.0))
    var meant: List<Vector> = [start, start]
    if goes_further {
      // Coming back doesn't make it a tap again.
      rest = [start + step_of(edit rng, 10.01, 12.0), start + step_of(edit rng, 1.0, 10.0)]
      path.extend(rest)
      meant.extend(rest)
    }

    tab.press(if is_combed { "c" } else { "r" })
    drag(tab, path, using: pointer)
    for i in 1..meant.size {
      (from, to) = (camera.on_stage(meant[i - 1]), camera.on_stage(meant[i]))
      stroke = Stroke { from, to, gesture: :fingers(number) }
      if is_combed { twin.comb(stroke) } else { twin.ruffle(stroke) }
    }

    if rng.below(4) == 0 {
      tab.press("z")
      twin.take_back()
    }

    expect lies_like(tab, twin) and tab.is_disabled("Oops") == not twin.can_take_back()
    expect locks(tab) == twin.monster.coat.clumps().size and spring(tab) == twin.thaw.percent()
  }
}

test "with a thumb resting on the screen, Oops takes back only the slip" {
  set_time_limit(300s)
  (is_on_leg, lifts_first) = each((false, true), (true, false))
  tab = open_blank_tab()
  tab.add_touch_screen()
  tab.resize(1180, 820)
  tab.visit("/")
  _ = set_up(tab)
  view = Camera(1180.0, 820.0).view(1.0)
  thumb = if is_on_leg { view.place(Part.left_leg.center) } else { xy(8.0, 500.0) }
  Pointer.thumb.press(tab, thumb)
  tab.press("c")
  for lane in -4..=4 {
    x = F64(lane) * 55.0
    drag(tab, [view.place(xy(x, -480.0)), view.place(xy(x, -820.0))], using: :finger)
    if is_on_leg and lane % 3 == 0 { Pointer.thumb.move(tab, thumb + xy(F64(lane), 0.0)) }

    wait(2s)
  }

  combed = kept(tab).hairstyle
  tab.press("r")
  drag(tab, [view.place(xy(-300.0, -730.0)), view.place(xy(300.0, -730.0))], using: :finger)
  expect kept(tab).hairstyle != combed
  if lifts_first { Pointer.thumb.lift(tab) }
  touch(tab, "Oops")
  expect kept(tab).hairstyle == combed
}

test "arrows ignore a resting finger, and one that has combed keeps a stroke going" {
  set_time_limit(120s)
  tab = open_page()
  Pointer.thumb.press(tab, pixel(0.0, -335.0))
  tab.press("c")
  check_turns_fur(tab, () => tab.press("left"))
  after_left = kept(tab).hairstyle
  wait(2s)
  check_turns_fur(tab, () => tab.press("up"))
  tab.press("z")
  expect kept(tab).hairstyle == after_left

  Pointer.finger.press(tab, pixel(-300.0, -300.0))
  check_turns_fur(tab, () => Pointer.finger.move(tab, pixel(-270.0, -400.0)))
  for x in [270.0, 320.0] {
    Pointer.second_finger.press(tab, pixel(300.0, -300.0))
    check_turns_fur(tab, () => Pointer.second_finger.move(tab, pixel(x, -400.0)))
    Pointer.second_finger.lift(tab)
  }

  for finger in [Pointer.finger, :thumb] { finger.lift(tab) }
  tab.click("Oops")
  expect kept(tab).hairstyle == after_left
}

// What Oops should give back, worked out from nothing but who turned a strand, and when.
data Model {
  kept: List<Lie>? = none,
  joined: Set<Pointer> = Set(),
  is_arrows_stroke: Bool = false,
  since_arrow: Duration = 1m,
}

fn Model.turned_by(edit self, pointer: Pointer, before: [Lie]) {
  if @joined.is_empty() { @kept = before.list() }
  @joined.add(pointer)
  @is_arrows_stroke = false
}

fn Model.press_arrow(edit self, before: [Lie], has_turned: Bool) {
  if @since_arrow >= 1s { @is_arrows_stroke = false }
  @since_arrow = 0s
  if has_turned and @joined.is_empty() and not @is_arrows_stroke {
    (@kept, @is_arrows_stroke) = (some(before.list()), true)
  }
}

test "whichever fingers rest, tap, stroke or lift among the arrows, Oops agrees with a model" {
  set_time_limit(240s)
  var rng = random.new(each(0..3)), model = Model {}, down = Map<Pointer, Vector>()
  tab = open_page()
  tab.resize(568, 260)

  pointers = [Pointer.mouse, :finger, :thumb]

  // Two of these are on his tummy, and two in the sky.
  places = [xy(270.0, 150.0), xy(300.0, 165.0), xy(440.0, 90.0), xy(470.0, 85.0)]
  for _ in 0..100 {
    (before, pointer, place) = (kept(tab).hairstyle, pointers[rng.below(3)], places[rng.below(4)])
    match (rng.below(12), down.get(pointer)) {
      (0, _) => {
        tab.press("z")
        expect kept(tab).hairstyle == (model.kept else before)
        model = Model { since_arrow: model.since_arrow }
      }
      (1 | 2, _) => {
        tab.press(["left", "right", "up", "down"][rng.below(4)])
        model.press_arrow(before, has_turned: kept(tab).hairstyle != before)
      }
      (3, _) => {
        wait(750ms)
        model.since_arrow += 750ms
      }
      (_, none) => {
        pointer.press(tab, place)
        down[pointer] = place
      }
      (4..=7, some(start)) => {
        pointer.move(tab, if place == start { start + xy(3.0, 0.0) } else { place })
        if kept(tab).hairstyle != before { model.turned_by(pointer, before) }
      }
      else => {
        pointer.lift(tab)
        _ = down.swap_remove(pointer)
        model.joined.swap_remove(pointer)
      }
    }

    expect tab.is_disabled("Oops") == (model.kept is none)
  }
}

test "after Oops, a finger that stays down has to turn a strand to join the next stroke" {
  set_time_limit(120s)
  tab = open_page()
  Pointer.finger.press(tab, pixel(-150.0, -335.0))
  check_turns_fur(tab, () => Pointer.finger.move(tab, pixel(-100.0, -335.0)))
  tab.press("z")
  drag(tab, [pixel(0.0, -400.0), pixel(60.0, -400.0)])
  dragged = kept(tab).hairstyle
  drag(tab, [pixel(0.0, -300.0), pixel(60.0, -300.0)])
  tab.press("z")
  expect kept(tab).hairstyle == dragged
}

test "a stroke ends if the child leaves the tab with the button down" {
  set_time_limit(120s)
  tab = open_page()
  Pointer.mouse.press(tab, xy(600.0, 450.0))
  Pointer.mouse.move(tab, xy(680.0, 450.0))
  dragged = kept(tab).hairstyle
  tab.hide()
  tab.show()
  drag(tab, [xy(640.0, 400.0), xy(640.0, 500.0)], using: :finger)
  tab.press("z")
  expect kept(tab).hairstyle == dragged
}
