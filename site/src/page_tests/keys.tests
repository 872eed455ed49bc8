// Playing by keyboard.
import test_tabs { wait }
import ./helpers/readings { load, locks, part_load, speech, stored }
import ./helpers/visitor { open_page }

with test_tabs

test "the keys comb, throw and bounce" {
  set_time_limit(120s)
  tab = open_page()
  (first_load, first_locks) = (load(tab), locks(tab))
  tab.press("c")
  for _ in 0..8 { tab.press("right") }
  expect locks(tab) < first_locks

  for _ in 0..3 { tab.press("s") }
  wait(500ms)
  expect load(tab) > first_load + 30 and tab.attribute("Snowball", "aria-pressed") == "true"

  tab.press("b")
  expect speech(tab) == "Boing!"
}

test "a held arrow goes on combing" {
  set_time_limit(120s)
  tab = open_page()
  tab.press("c")
  tab.key_down("right")
  before = locks(tab)
  for _ in 0..8 { tab.key_repeat("right") }
  expect locks(tab) < before
}

test "the arrows stop the tool at the edge of the stage" {
  set_time_limit(120s)
  tab = open_page()
  tab.click("Snowball")
  before = part_load(tab, :left_arm)
  for _ in 0..40 { tab.press("left") }
  for _ in 0..5 { tab.press("right") }
  tab.press("s")
  wait(500ms)
  expect 12 <= part_load(tab, :left_arm) - before <= 13
  expect stored(tab) is none
}
