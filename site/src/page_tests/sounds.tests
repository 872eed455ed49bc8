// What goes to the speaker.
import test_tabs { BrowserTab, becomes_true, wait }
import ../rules/world { Cue }
import ../sounds { Sound }
import ./helpers/readings { speech }
import ./helpers/visitor { groom_all_over, open_page, point, stage }

type FakeSpeaker {}

FakeSpeaker is Sound {
  fn play(self, _cue: Cue) {}
}

// Grants his first wish, ruffles, combs and bounces him, and throws enough snowballs that his shake
// brings spring.
fn do_everything(tab: BrowserTab) {
  wait(5s)
  tab.press("c")
  groom_all_over(tab)
  expect speech(tab).starts_with("Thank you!")
  point(tab, 0.0, -335.0)
  wait(2s)
  for key in ["r", "left", "c", "right", "b"] { tab.press(key) }
  for _ in 0..64 { tab.press("s") }
  expect becomes_true(2s, () => speech(tab).starts_with("BRRRRR!"))
  expect becomes_true(3s, () => tab.is_visible("Snow again!"))
}

test "with the sound on, every kind of sound is played" with test_tabs, Sound = FakeSpeaker {} {
  set_time_limit(480s)
  do_everything(open_page())
  expect Cue.all.all(cue => Sound.play.calls.any(call => call.args.cue == cue))
}

test "with the sound off, no sound starts" with test_tabs, Sound = FakeSpeaker {} {
  set_time_limit(480s)
  tab = open_page()
  tab.click("Bounce!")
  wait(1s)
  expect Sound.play.calls.map(call => call.args.cue) == [:leap, :landing, :crack]

  tab.click("Sound")
  for button in ["Peek", "Peek", "Help", "Let’s play", "Snowball", "Ruffle", "Comb", "Bounce!"] {
    tab.click(button)
  }

  tab.click(stage)
  do_everything(tab)
  tab.click("Snow again!")
  wait(4s)
  expect Sound.play.calls.size == 3

  // Nothing has been saved up meanwhile.
  tab.click("Sound")
  tab.click("Bounce!")
  wait(250ms)
  expect Sound.play.calls[3..].map(call => call.args.cue) == [:leap]
}

test "the sound can be turned off" with test_tabs {
  set_time_limit(120s)
  tab = open_page()
  expect tab.attribute("Sound", "aria-pressed") == "true"
  tab.click("Sound")
  expect tab.attribute("Sound", "aria-pressed") == "false"
}
