// What brings spring, and what it brings.
import test_tabs { BrowserTab, becomes_true, wait }
import ./helpers/readings { color, icicles, load, locks, speech, spring, yellow_spots }
import ./helpers/visitor { comb_bib_up, open_page, point, sweep, throw_snowballs }

with test_tabs

fn is_grassy(tab: BrowserTab) -> Bool {
  ground = color(tab, 500.0, 20.0)
  ground.g > ground.b + 40
}

test "shaking brings spring, when he dries out, and he keeps his hairstyle if it snows again" {
  set_time_limit(300s)
  tab = open_page()
  expect spring(tab) == 0
  expect not is_grassy(tab)
  var shakes = 0
  while shakes < 5 and not tab.is_visible("Snow again!") {
    throw_snowballs(tab, 16, 0.0, -350.0)
    wait(6s)
    shakes += 1
  }

  // Each round puts 80,000 specks on him, and the winter has 300,000.
  expect shakes == 4
  expect becomes_true(40s, () => {
    (load(tab), locks(tab), icicles(tab)) == (0, 0, 0) and tab.is_visible("No snow to shake")
  })

  expect speech(tab).starts_with("We shook off the winter!")
  expect is_grassy(tab)

  comb_bib_up(tab)
  tab.click("Snow again!")
  wait(4s)
  expect spring(tab) == 0 and load(tab) > 0 and not is_grassy(tab)
  expect yellow_spots(tab, -180.0) == 0
}

test "after time away, his shake brings spring nearer only once the child plays again" {
  set_time_limit(180s)
  tab = open_page()
  throw_snowballs(tab, 9, 0.0, -335.0)
  tab.hide()
  wait(15s)
  tab.show()
  wait(250ms)

  for key in ["t", "left", "t"] { tab.press(key) }
  for button in ["Ruffle", "Snowball", "Bow", "Comb", "Peek", "Sound", "Help", "Let’s play"] {
    tab.click(button)
  }

  tab.press("r")
  sweep(tab)
  point(tab, 0.0, -335.0)
  wait(2s)
  expect speech(tab) == "BRRRRR! Tummy first!" and spring(tab) == 0

  tab.press(each("s", "b", "left"))
  wait(1s)
  expect spring(tab) >= 4
}
