// The view that rises as he leaps.
import test_tabs { BrowserTab, TestColor, wait }
import ../rules/geometry { xy }
import ../rules/grooming { Movement }
import ../rules/samples { one_stroke }
import ./helpers/readings { part_load, speech }
import ./helpers/twins { bounce_twin_to_the_top, check_strands_shown, opened_world, run_frames }
import ./helpers/visitor { Pointer, bounce_to_the_top, open_page, pixel, point, stage }

with test_tabs

// His horns and fur are warm colors, and the sky and the snow aren't.
fn is_warm(spot: TestColor) -> Bool { spot.r > spot.b + 20 }

// Whether any of him shows in a row of pixels, on one side of the middle of the usual window.
fn shows_in_row(tab: BrowserTab, y: F64, side: F64) -> Bool {
  List
    .filled_by(12, i => 640.0 + side * (110.0 + F64(i) * 8.0))
    .any(x => is_warm(tab.color_at(stage, x, y)))
}

test "both horns are in the window at the top of his third leap" {
  set_time_limit(120s)
  tab = open_page()
  bounce_to_the_top(tab)
  for side in [-1.0, 1.0] {
    expect not shows_in_row(tab, 0.0, side) and shows_in_row(tab, 50.0, side)
  }
}

test "he never reaches the top of a window as he leaps, even while he shakes his head" {
  set_time_limit(180s)
  (width, height) = each((1280, 800), (568, 260), (700, 560))
  tab = open_page()
  tab.resize(width, height)
  for _ in 0..8 { tab.press("up") }
  for _ in 0..8 { tab.press("s") }
  for _ in 0..11 {
    tab.press("b")
    wait(250ms)
    for step in -20..=20 {
      expect not is_warm(tab.color_at(stage, F64(width / 2 + step * height / 60), 0.0))
    }
  }

  expect speech(tab) == "BRRRRR! Head first!"
}

test "at the top of his third leap, a comb combs the fur that's under it" {
  set_time_limit(120s)
  tab = open_page()
  for button in ["Peek", "Comb"] { tab.click(button) }

  // The comb is already down as the view rises, which mustn't make a stroke of its own.
  Pointer.mouse.press(tab, pixel(-500.0, -400.0))
  bounce_to_the_top(tab)
  point(tab, 500.0, -400.0)
  wait(250ms)

  var twin = opened_world()
  bounce_twin_to_the_top(edit twin)
  expect twin.monster.bounce.height > 175.0 and twin.view_lift > 100.0
  y = -400.0 - twin.view_lift
  twin.groom(:comb, Movement { from: xy(-500.0, y), to: xy(500.0, y) }, one_stroke)
  run_frames(edit twin, 1)
  check_strands_shown(tab, twin)
}

test "a snowball that's thrown as the view moves lands on what's then under the finger" {
  set_time_limit(120s)
  tab = open_page()
  tab.click("Snowball")
  bounce_to_the_top(tab)
  wait(250ms)

  // He's back on the ground when it lands, with his left leg here.
  point(tab, -130.0, -80.0)
  if each("finger", "key") == "key" { tab.press("s") } else { tab.pointer_down() }
  wait(500ms)
  expect part_load(tab, :left_leg) == 12
}
