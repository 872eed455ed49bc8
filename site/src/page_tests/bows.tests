// The Bow button and its tool.
import test_tabs { wait }
import ../picture/camera { Camera }
import ../rules/geometry { xy }
import ./helpers/readings { boxed, kept, ribbon_at, speech }
import ./helpers/twins { bounce_twin_to_the_top, knot, opened_world }
import ./helpers/visitor { bounce_to_the_top, drag, open_page, tap }

with test_tabs

test "he wears a bow only on fur that's loose and free of frost, and only while the box has one" {
  set_time_limit(120s)
  tab = open_page()
  var twin = opened_world()
  coat = copy twin.monster.coat
  in_lock = coat.strands[coat.clumps()[0][0]].curve().outer
  tab.click("Bow")
  tap(tab, in_lock)
  expect speech(tab) == "Comb me there first!"
  for tool in ["Comb", "Bow"] {
    tab.click(tool)
    tap(tab, in_lock)
  }

  expect speech(tab) == "Bounce my frost off first!" and boxed(tab) == 2

  for leg in [xy(-112.0, -80.0), xy(112.0, -80.0)] {
    tap(tab, leg)
    twin.tap_bow(leg)
  }

  wait(250ms)
  expect boxed(tab) == 0
  expect ribbon_at(tab, knot(twin, 0)) == :blue and ribbon_at(tab, knot(twin, 1)) == :green

  before = tab.screen()
  tap(tab, xy(600.0, -500.0))
  expect tab.screen() == before
  tap(tab, xy(0.0, -170.0))
  expect speech(tab) == "Grant my wish to win a bow!" and boxed(tab) == 0

  tap(tab, knot(twin, 0))
  wait(250ms)
  expect boxed(tab) == 1
  expect ribbon_at(tab, knot(twin, 0)) is none and ribbon_at(tab, knot(twin, 1)) == :green
}

test "a bow is drawn on its strand at the top of a leap, even in Peek, and a tap there takes it off" {
  set_time_limit(120s)
  tab = open_page()
  var twin = opened_world()
  if each(false, true) { tab.click("Peek") }
  tab.click("Bow")
  tap(tab, xy(60.0, -400.0))
  twin.tap_bow(xy(60.0, -400.0))

  bounce_to_the_top(tab)
  bounce_twin_to_the_top(edit twin)
  expect twin.view_lift > 100.0 and ribbon_at(tab, knot(twin, 0)) == :blue and boxed(tab) == 1
  tap(tab, knot(twin, 0))
  expect boxed(tab) == 2
}

test "T picks up the Bow tool and taps once, and the arrows move it without grooming him" {
  set_time_limit(120s)
  tab = open_page()
  tab.click("Bow")
  for _ in 0..4 { tab.press("down") }
  expect speech(tab).starts_with("Hello")

  tab.click("Ruffle")
  tab.key_down("t")
  tab.key_repeat("t")
  tab.key_up("t")
  expect boxed(tab) == 1 and tab.attribute("Bow", "aria-pressed") == "true"
  for key in ["left", "left", "t"] { tab.press(key) }
  expect boxed(tab) == 0
  tab.press("t")
  expect boxed(tab) == 1
}

test "a drag with a bow clips on just one, where a tap would" {
  set_time_limit(120s)
  on_leg = xy(556.0, 615.0)
  tab = open_page()
  var twin = opened_world()
  tab.click("Bow")
  if each("tap", "drag") == "tap" {
    drag(tab, [on_leg])
  } else {
    drag(tab, [on_leg, xy(724.0, 615.0)])
  }

  twin.tap_bow(Camera(1280.0, 800.0).on_stage(on_leg))
  strand = twin.bows.all[0].strand else panic("he refused it")
  expect twin.monster.coat.strands[strand].root.part == :left_leg
  expect kept(tab).bows == twin.bows and twin.bows.boxed() == [:green]
  expect boxed(tab) == 1 and tab.is_disabled("Oops")
}
