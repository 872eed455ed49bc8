// The page as a whole. Its tests on each subject are in page_tests/.
import test_tabs { css, wait }
import ./page_tests/helpers/readings { color, spring }
import ./page_tests/helpers/twins { check_strands_shown, opened_world, run_frames }
import ./page_tests/helpers/visitor { drag, open_page, pixel, stage }
import ./rules/body { Part }
import ./rules/geometry { xy }
import ./rules/grooming { Movement }
import ./rules/strokes { Stroke }

with test_tabs

test "an orange monster stands against a blue sky" {
  set_time_limit(120s)
  tab = open_page()

  // His left leg starts with no snow or ice on it.
  fur = color(tab, -112.0, -100.0)
  sky = tab.color_at(stage, 400.0, 30.0)
  expect fur.r > fur.b + 60 and sky.b > sky.r + 30
}

test "pressing things at random breaks nothing" {
  set_time_limit(300s)
  open_page().run_random_steps(25)
}

test "no button or key but Oops loses a stroke, and none takes spring back" {
  set_time_limit(120s)
  tab = open_page()
  var twin = opened_world()
  tab.click("Comb")
  for number, y in [-400.0, -320.0, -240.0] {
    drag(tab, [pixel(-500.0, y), pixel(500.0, y)])
    twin.groom(:comb, Movement { from: xy(-500.0, y), to: xy(500.0, y) }, Stroke { number })
  }

  // Each is pressed twice, which turns it on and off. The last tool is the bow, so the arrows
  // stroke nothing.
  expect tab.count(css("button")) == 9
  for button in ["Peek", "Sound", "Ruffle", "Comb", "Snowball", "Bow", "Bounce!"] {
    for _ in 0..2 { tab.click(button) }
  }

  tab.click("Help")
  tab.click("Let’s play")
  tab.click("Help")
  tab.click("New monster")
  tab.click("No, keep him")
  tab.click("New monster")
  for _ in 0..2 { tab.press("escape") }
  expect tab.count(css("dialog")) == 0
  for command in keys.commands {
    for _ in 0..2 { tab.press(command.keys) }
  }

  twin.take_back()
  expect spring(tab) == twin.thaw.percent() and spring(tab) > 0
  for _ in 0..2 {
    twin.bounce()
    twin.throw_snowball(Part.tummy.center)
  }

  tab.click("Peek")
  wait(2s)
  run_frames(edit twin, 8)
  expect spring(tab) == twin.thaw.percent()
  check_strands_shown(tab, twin)
}
