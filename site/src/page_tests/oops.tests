// Taking back the last stroke.
import test_tabs { BrowserTab, becomes_true, css, wait }
import ../keeper
import ../rules/body { Part }
import ../rules/wish { strands_lying }
import ../rules/world { World }
import ./helpers/readings { boxed, kept, speech, spring, stored }
import ./helpers/twins { check_strands_shown, opened_world, run_frames }
import ./helpers/visitor {
  Pointer, check_turns_fur, comb_part, drag, hurry, open_in_spring, open_page, pixel, point, set_up,
  tap, touch,
}

with test_tabs

fn lying_up_on_head(tab: BrowserTab) -> Int {
  strands_lying(World(keeper.seed, saved: stored(tab)).monster.coat, :head, :up)
}

test "Oops is dimmed until the first stroke, and again once it has taken that back" {
  set_time_limit(120s)
  tab = open_page()
  var twin = opened_world()
  tab.click("Peek")
  touch(tab, "Oops")
  tab.press("z")
  expect tab.is_disabled("Oops") and stored(tab) is none
  expect speech(tab).starts_with("Hello")

  tab.click("Comb")
  drag(tab, [pixel(90.0, -50.0), pixel(130.0, -50.0)])
  expect not tab.is_disabled("Oops") and kept(tab).hairstyle != twin.keepsake().hairstyle
  before = spring(tab)
  tab.click("Oops")
  expect kept(tab).hairstyle == twin.keepsake().hairstyle and speech(tab) == "All better!"
  expect tab.attribute("Comb", "aria-pressed") == "true" and spring(tab) == before
  expect tab.is_disabled("Oops") and tab.is_focused("Oops")

  // His leg is drawn as if it had never been combed.
  point(tab, -600.0, -100.0)
  wait(2s)
  run_frames(edit twin, 8)
  check_strands_shown(tab, twin)
}

test "Z takes back a slip of the mitten, after a tap, a drag through the sky and a minute" {
  set_time_limit(300s)
  tab = open_in_spring()
  comb_part(tab, :head, :up)
  combed = kept(tab).hairstyle
  expect lying_up_on_head(tab) == 98
  tab.click("Ruffle")
  drag(tab, [pixel(-300.0, -730.0), pixel(300.0, -730.0)])
  expect lying_up_on_head(tab) < 74

  tap(tab, Part.tummy.center)
  drag(tab, [pixel(600.0, -700.0), pixel(600.0, -400.0)])
  hurry(tab, () => wait(1m))
  tab.press("z")
  expect kept(tab).hairstyle == combed and speech(tab) == "All better!"
  wait(3s)
  tab.press("z")
  expect kept(tab).hairstyle == combed and speech(tab).starts_with("We shook off")
}

test "Z in the middle of a stroke takes it back so far, and the rest is a new one" {
  set_time_limit(240s)
  tab = open_in_spring()
  tab.click("Comb")
  first = kept(tab).hairstyle
  Pointer.finger.press(tab, pixel(-150.0, -335.0))
  check_turns_fur(tab, () => Pointer.finger.move(tab, pixel(0.0, -335.0)))
  tab.key_down("z")
  expect kept(tab).hairstyle == first
  check_turns_fur(tab, () => Pointer.finger.move(tab, pixel(150.0, -335.0)))
  tab.key_repeat("z")
  tab.key_up("z")
  Pointer.finger.lift(tab)
  expect kept(tab).hairstyle != first and not tab.is_disabled("Oops")
  tab.click("Oops")
  expect kept(tab).hairstyle == first
}

test "a second finger can press Oops while the first is in his fur" {
  set_time_limit(120s)
  tab = open_page()
  first = kept(tab).hairstyle
  Pointer.finger.press(tab, pixel(-150.0, -335.0))
  for x in [0.0, 150.0] {
    check_turns_fur(tab, () => Pointer.finger.move(tab, pixel(x, -335.0)))
    touch(tab, "Oops")
    expect kept(tab).hairstyle == first and tab.is_disabled("Oops")
  }
}

test "Oops at the top of a leap leaves his bow, and later puts a wish's bar back" {
  set_time_limit(300s)
  tab = open_in_spring()
  first = kept(tab).hairstyle
  drag(tab, [pixel(-150.0, -80.0), pixel(-80.0, -80.0)])
  tab.click("Bow")
  tap(tab, Part.right_arm.center)
  worn = kept(tab).bows
  expect kept(tab).hairstyle != first and boxed(tab) == 1
  tab.click("Bounce!")
  wait(375ms)
  tab.click("Oops")
  wait(1s)
  expect kept(tab).hairstyle == first and kept(tab).bows == worn

  expect becomes_true(6s, () => tab.is_visible("Style head up"))
  comb_part(tab, :head, :up)
  expect becomes_true(6s, () => tab.is_visible("Style tummy left"))
  drag(tab, [pixel(40.0, -300.0), pixel(-40.0, -300.0)])
  bar = tab.attribute(css(".progress"), "aria-valuenow")
  drag(tab, [pixel(40.0, -420.0), pixel(-40.0, -420.0)])
  expect bar != "0" and tab.attribute(css(".progress"), "aria-valuenow") != bar
  tab.click("Oops")
  expect tab.attribute(css(".progress"), "aria-valuenow") == bar
}

test "what Oops gives back is saved, and a reload or a new monster leaves nothing to take back" {
  set_time_limit(240s)
  tab = open_in_spring()
  comb_part(tab, :head, :up)
  combed = kept(tab).hairstyle
  tab.click("Ruffle")
  drag(tab, [pixel(-150.0, -335.0), pixel(150.0, -335.0)])
  tab.click("Oops")
  wait(2s)
  tab.reload()
  _ = set_up(tab)
  expect kept(tab).hairstyle == combed and tab.is_disabled("Oops")

  for is_reloaded in [true, false] {
    drag(tab, [pixel(150.0, -335.0), pixel(-150.0, -335.0)])
    expect not tab.is_disabled("Oops")
    if is_reloaded {
      tab.reload()
      _ = set_up(tab)
    } else {
      for button in ["Help", "New monster", "Yes, start over"] { tab.click(button) }
    }

    before = kept(tab).hairstyle
    tab.press("z")
    expect tab.is_disabled("Oops") and kept(tab).hairstyle == before
  }
}
