// The buttons, under one finger or several.
import test_tabs { css, wait }
import ../rules/geometry { xy }
import ./helpers/readings { pressed, speech, yellow_spots }
import ./helpers/visitor { Pointer, open_page, touch }

with test_tabs

test "he can be bounced while another finger is in his fur" {
  set_time_limit(120s)
  tab = open_page()
  Pointer.finger.press(tab, xy(640.0, 450.0))
  touch(tab, "Bounce!")
  expect speech(tab) == "Boing!"
}

test "a tap works each button just once, whether or not a thumb is on the screen" {
  set_time_limit(120s)
  tab = open_page()
  if each(false, true) { Pointer.thumb.press(tab, xy(5.0, 400.0)) }
  expect tab.count(css("button")) == 9

  for button in ["Comb", "Peek", "Sound"] { touch(tab, button) }
  expect pressed(tab) == ["Comb", "Peek"]
  touch(tab, "Snowball")
  expect pressed(tab) == ["Snowball", "Peek"]
  touch(tab, "Bow")
  expect pressed(tab) == ["Bow", "Peek"]
  touch(tab, "Ruffle")
  expect pressed(tab) == ["Ruffle", "Peek"]

  // A finger that slides off a button hasn't tapped it.
  tab.finger_down("Comb", 20.0, 20.0, finger: 2)
  tab.finger_move("Comb", 20.0, -60.0, finger: 2)
  tab.finger_up(finger: 2)
  expect pressed(tab) == ["Ruffle", "Peek"]

  // One hop takes under a second, and two take more.
  touch(tab, "Bounce!")
  expect speech(tab) == "Boing!"
  wait(1s)
  expect speech(tab) != "Boing!"

  touch(tab, "Help")
  expect tab.count(css("dialog")) == 1
  touch(tab, "New monster")
  expect tab.count(css("dialog")) == 2
  touch(tab, "No, keep him")
  touch(tab, "Let’s play")
  expect tab.count(css("dialog")) == 0
}

test "peeking hides his hairs, until it's pressed again" {
  set_time_limit(120s)
  tab = open_page()
  expect yellow_spots(tab, -240.0) >= 3
  tab.click("Peek")
  wait(250ms)
  expect yellow_spots(tab, -240.0) == 0
  tab.click("Peek")
  wait(250ms)
  expect yellow_spots(tab, -240.0) >= 3
}
