// Which movements of fingers and arrows make up one stroke, as Oops shows.
import random
import test_tabs { open_blank_tab, wait }
import ../picture/camera { Camera }
import ../rules/body { Part }
import ../rules/geometry { Vector, xy }
import ../rules/strand { Lie }
import ./helpers/readings { kept }
import ./helpers/visitor {
  Pointer, check_turns_fur, drag, open_in_spring, open_page, pixel, set_up, touch,
}

with test_tabs

test "a stroke lasts until the last finger that has joined it lifts" {
  set_time_limit(240s)
  tab = open_in_spring()
  tab.click("Comb")
  first = kept(tab).hairstyle
  Pointer.finger.press(tab, pixel(-300.0, -300.0))
  check_turns_fur(tab, () => Pointer.finger.move(tab, pixel(-270.0, -400.0)))
  Pointer.second_finger.press(tab, pixel(300.0, -300.0))
  check_turns_fur(tab, () => Pointer.second_finger.move(tab, pixel(290.0, -350.0)))
  Pointer.finger.lift(tab)
  wait(2s)
  check_turns_fur(tab, () => Pointer.second_finger.move(tab, pixel(270.0, -420.0)))
  Pointer.second_finger.lift(tab)
  tab.press("z")
  expect kept(tab).hairstyle == first

  Pointer.finger.press(tab, pixel(-300.0, -300.0))
  check_turns_fur(tab, () => Pointer.finger.move(tab, pixel(-270.0, -400.0)))
  Pointer.finger.lift(tab)
  left_combed = kept(tab).hairstyle
  Pointer.finger.press(tab, pixel(300.0, -300.0))
  check_turns_fur(tab, () => Pointer.finger.move(tab, pixel(270.0, -400.0)))
  Pointer.finger.lift(tab)
  tab.press("z")
  expect kept(tab).hairstyle == left_combed
}

test "a stroke ends if the child leaves the tab with the button down" {
  set_time_limit(120s)
  tab = open_page()
  Pointer.mouse.press(tab, xy(600.0, 450.0))
  Pointer.mouse.move(tab, xy(680.0, 450.0))
  dragged = kept(tab).hairstyle
  tab.hide()
  tab.show()
  drag(tab, [xy(640.0, 400.0), xy(640.0, 500.0)], using: :finger)
  tab.press("z")
  expect kept(tab).hairstyle == dragged
}

test "with a thumb resting on the screen, Oops takes back only the slip" {
  set_time_limit(300s)
  (is_on_leg, lifts_first) = each((false, true), (true, false))
  tab = open_blank_tab()
  tab.add_touch_screen()
  tab.resize(1180, 820)
  tab.visit("/")
  _ = set_up(tab)
  view = Camera(1180.0, 820.0).view(1.0)
  thumb = if is_on_leg { view.place(Part.left_leg.center) } else { xy(8.0, 500.0) }
  Pointer.thumb.press(tab, thumb)
  tab.press("c")
  for lane in -4..=4 {
    x = F64(lane) * 55.0
    drag(tab, [view.place(xy(x, -480.0)), view.place(xy(x, -820.0))], using: :finger)
    if is_on_leg and lane % 3 == 0 { Pointer.thumb.move(tab, thumb + xy(F64(lane), 0.0)) }

    wait(2s)
  }

  combed = kept(tab).hairstyle
  tab.press("r")
  drag(tab, [view.place(xy(-300.0, -730.0)), view.place(xy(300.0, -730.0))], using: :finger)
  expect kept(tab).hairstyle != combed
  if lifts_first { Pointer.thumb.lift(tab) }
  touch(tab, "Oops")
  expect kept(tab).hairstyle == combed
}

test "after Oops, a finger that stays down has to turn a strand to join the next stroke" {
  set_time_limit(120s)
  tab = open_page()
  Pointer.finger.press(tab, pixel(-150.0, -335.0))
  check_turns_fur(tab, () => Pointer.finger.move(tab, pixel(-100.0, -335.0)))
  tab.press("z")
  drag(tab, [pixel(0.0, -400.0), pixel(60.0, -400.0)])
  dragged = kept(tab).hairstyle
  drag(tab, [pixel(0.0, -300.0), pixel(60.0, -300.0)])
  tab.press("z")
  expect kept(tab).hairstyle == dragged
}

test "Z takes back both ups, and none of the lefts that came two seconds before" {
  set_time_limit(240s)
  tab = open_in_spring()
  tab.press("c")
  for _ in 0..3 {
    wait(500ms)
    check_turns_fur(tab, () => tab.press("left"))
  }

  after_lefts = kept(tab).hairstyle
  wait(2s)
  check_turns_fur(tab, () => tab.press("up"))
  wait(500ms)
  check_turns_fur(tab, () => tab.press("up"))
  tab.press("z")
  expect kept(tab).hairstyle == after_lefts
}

test "arrows are one stroke just while each is under a second after the last" {
  set_time_limit(120s)
  (gap, is_hidden) = each((999ms, false), (1001ms, false), (5s, true))
  tab = open_page()
  first = kept(tab).hairstyle
  check_turns_fur(tab, () => tab.press("left"))
  wait(900ms)
  check_turns_fur(tab, () => tab.press("left"))
  second = kept(tab).hairstyle
  if is_hidden { tab.hide() }
  wait(gap)
  if is_hidden { tab.show() }
  check_turns_fur(tab, () => tab.press("up"))
  tab.press("z")
  expect kept(tab).hairstyle == if gap < 1s { first } else { second }
}

test "arrows and a finger share a stroke only while the finger is down" {
  set_time_limit(120s)
  tab = open_page()
  check_turns_fur(tab, () => tab.press("left"))
  after_arrow = kept(tab).hairstyle
  Pointer.finger.press(tab, pixel(0.0, -400.0))
  check_turns_fur(tab, () => Pointer.finger.move(tab, pixel(60.0, -400.0)))
  check_turns_fur(tab, () => tab.press("up"))
  Pointer.finger.lift(tab)
  tab.press("z")
  expect kept(tab).hairstyle == after_arrow

  drag(tab, [pixel(0.0, -400.0), pixel(60.0, -400.0)])
  dragged = kept(tab).hairstyle

  // A tap between two arrows doesn't part them.
  check_turns_fur(tab, () => tab.press("down"))
  tab.pointer_down()
  tab.pointer_up()
  check_turns_fur(tab, () => tab.press("down"))
  tab.press("z")
  expect kept(tab).hairstyle == dragged and dragged != after_arrow
}

test "arrows ignore a resting finger, and one that has combed keeps a stroke going" {
  set_time_limit(120s)
  tab = open_page()
  Pointer.thumb.press(tab, pixel(0.0, -335.0))
  tab.press("c")
  check_turns_fur(tab, () => tab.press("left"))
  after_left = kept(tab).hairstyle
  wait(2s)
  check_turns_fur(tab, () => tab.press("up"))
  tab.press("z")
  expect kept(tab).hairstyle == after_left

  Pointer.finger.press(tab, pixel(-300.0, -300.0))
  check_turns_fur(tab, () => Pointer.finger.move(tab, pixel(-270.0, -400.0)))
  for x in [270.0, 320.0] {
    Pointer.second_finger.press(tab, pixel(300.0, -300.0))
    check_turns_fur(tab, () => Pointer.second_finger.move(tab, pixel(x, -400.0)))
    Pointer.second_finger.lift(tab)
  }

  for finger in [Pointer.finger, :thumb] { finger.lift(tab) }
  tab.click("Oops")
  expect kept(tab).hairstyle == after_left
}

// What Oops should give back, worked out from nothing but who turned a strand, and when.
data Model {
  kept: List<Lie>? = none,
  joined: Set<Pointer> = Set(),
  is_arrows_stroke: Bool = false,
  since_arrow: Duration = 1m,
}

fn Model.turned_by(edit self, pointer: Pointer, before: [Lie]) {
  if @joined.is_empty() { @kept = before.list() }
  @joined.add(pointer)
  @is_arrows_stroke = false
}

fn Model.press_arrow(edit self, before: [Lie], has_turned: Bool) {
  if @since_arrow >= 1s { @is_arrows_stroke = false }
  @since_arrow = 0s
  if has_turned and @joined.is_empty() and not @is_arrows_stroke {
    (@kept, @is_arrows_stroke) = (some(before.list()), true)
  }
}

test "whichever fingers rest, tap, stroke or lift among the arrows, Oops agrees with a model" {
  set_time_limit(240s)
  var rng = random.new(each(0..3)), model = Model {}, down = Map<Pointer, Vector>()
  tab = open_page()
  tab.resize(568, 260)

  pointers = [Pointer.mouse, :finger, :thumb]

  // Two of these are on his tummy, and two in the sky.
  places = [xy(270.0, 150.0), xy(300.0, 165.0), xy(440.0, 90.0), xy(470.0, 85.0)]
  for _ in 0..100 {
    (before, pointer, place) = (kept(tab).hairstyle, pointers[rng.below(3)], places[rng.below(4)])
    match (rng.below(12), down.get(pointer)) {
      (0, _) => {
        tab.press("z")
        expect kept(tab).hairstyle == (model.kept else before)
        model = Model { since_arrow: model.since_arrow }
      }
      (1 | 2, _) => {
        tab.press(["left", "right", "up", "down"][rng.below(4)])
        model.press_arrow(before, has_turned: kept(tab).hairstyle != before)
      }
      (3, _) => {
        wait(750ms)
        model.since_arrow += 750ms
      }
      (_, none) => {
        pointer.press(tab, place)
        down[pointer] = place
      }
      (4..=7, some(start)) => {
        pointer.move(tab, if place == start { start + xy(3.0, 0.0) } else { place })
        if kept(tab).hairstyle != before { model.turned_by(pointer, before) }
      }
      else => {
        pointer.lift(tab)
        _ = down.swap_remove(pointer)
        model.joined.swap_remove(pointer)
      }
    }

    expect tab.is_disabled("Oops") == (model.kept is none)
  }
}
