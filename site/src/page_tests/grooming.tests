// Ruffling and combing, by mouse and by fingers.
import test_tabs { BrowserTab, wait }
import ../rules/geometry { xy }
import ./helpers/readings { color, icicles, load, locks, yellow_spots }
import ./helpers/visitor { Pointer, comb_bib_up, groom_all_over, open_page, pixel, sweep }

with test_tabs

fn is_laughing(tab: BrowserTab) -> Bool {
  mouth = color(tab, 0.0, -515.0)
  mouth.r > mouth.g + 40
}

test "ruffling makes him laugh and knocks off snow, and only the comb splits locks" {
  set_time_limit(120s)
  tab = open_page()
  (first_load, first_locks) = (load(tab), locks(tab))
  expect not is_laughing(tab)
  groom_all_over(tab)
  expect load(tab) < first_load and locks(tab) >= first_locks
  wait(500ms)
  expect is_laughing(tab)

  tab.click("Comb")
  expect tab.attribute("Comb", "aria-pressed") == "true"
  expect tab.attribute("Ruffle", "aria-pressed") == "false"
  groom_all_over(tab)
  expect locks(tab) == 0 and icicles(tab) == 0
}

test "the comb does nothing until it's pressed, or after it's let go" {
  set_time_limit(120s)
  tab = open_page()
  tab.click("Comb")
  before = locks(tab)
  sweep(tab)
  tab.pointer_down()
  tab.pointer_up()
  sweep(tab)
  expect locks(tab) >= before
}

test "two fingers on either side of him don't comb the fur between them" {
  set_time_limit(120s)
  tab = open_page()
  tab.click("Comb")
  before = locks(tab)
  (left, right) = (pixel(-600.0, -400.0), pixel(600.0, -400.0))
  Pointer.finger.press(tab, left)
  Pointer.second_finger.press(tab, right)
  Pointer.finger.move(tab, left + xy(0.0, 20.0))
  Pointer.second_finger.move(tab, right + xy(0.0, 20.0))
  tab.cancel_touch()
  Pointer.second_finger.press(tab, left)
  expect locks(tab) >= before

  Pointer.second_finger.move(tab, right)
  expect locks(tab) < before
}

test "two fingers each comb their own side of him, at the same time" {
  set_time_limit(120s)
  tab = open_page()
  tab.click("Comb")
  sides = [(Pointer.finger, -130.0), (Pointer.second_finger, 130.0)]
  for (finger, x) in sides { finger.press(tab, pixel(x, -860.0)) }
  for (finger, x) in sides {
    before = locks(tab)
    finger.move(tab, pixel(x, -100.0))
    expect locks(tab) < before
  }
}

test "his bib stays up once it's been combed up, even after a bounce" {
  set_time_limit(120s)
  tab = open_page()
  comb_bib_up(tab)
  tab.click("Bounce!")
  wait(3s)
  expect yellow_spots(tab, -180.0) == 0
}
