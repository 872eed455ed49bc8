// Icicles and frost, and bouncing them off.
import test_tabs { BrowserTab, wait }
import ./helpers/readings { color, icicles, locks, speech }
import ./helpers/twins { opened_world }
import ./helpers/visitor { groom_all_over, open_page }

with test_tabs

test "icicles are drawn at the tips of frozen locks" {
  set_time_limit(120s)
  tab = open_page()
  coat = opened_world().monster.coat
  tips = coat.clumps().filter(lock => coat.has_icicle(lock)).map(lock => coat.spine_of(lock).tip)

  // The other tips have sky behind them, or his mane or an arm in front.
  on_bib = tips.filter(tip => tip.x.abs() < 150.0 and tip.y > -350.0)
  expect on_bib.size >= 3 and on_bib.all(tip => color(tab, tip.x, tip.y).b > 200)
}

test "bouncing cracks the ice and leaves the locks" {
  set_time_limit(120s)
  tab = open_page()
  expect icicles(tab) > 15
  tab.click("Bounce!")
  tab.click("Bounce!")
  wait(2s)

  // Two locks may become one meanwhile, so their count alone doesn't show that none has parted.
  var twin = opened_world()
  before = twin.monster.coat.clumps()
  for _ in 0..2 { twin.bounce() }
  for _ in 0..120 { twin.advance() }
  coat = twin.monster.coat
  expect before.all(lock => lock.all(strand => coat.locks.are_together(lock[0], strand)))
  expect icicles(tab) == 0 and locks(tab) == coat.clumps().size
}

// Of 150 spots across his bib, how many are pale blue. His fur is yellow, and snow is white.
fn frosty_spots(tab: BrowserTab) -> Int {
  List
    .filled_by(150, i => color(tab, F64(i % 30) * 9.0 - 135.0, F64(i / 30) * 25.0 - 350.0))
    .count(spot => spot.b > 220 and spot.g > 220 and spot.r < 240)
}

test "combing every strand turns his icicles to frost, which two leaps crack off" {
  set_time_limit(120s)
  tab = open_page()
  tab.click("Comb")
  groom_all_over(tab)
  expect (locks(tab), icicles(tab)) == (0, 0)

  // Drops and shards are pale blue too, so each wait lets them fall past.
  wait(2s)
  expect speech(tab) == "Brr! Bounce me to get this frost off." and frosty_spots(tab) >= 5

  tab.click("Bounce!")
  tab.click("Bounce!")
  wait(2s)
  expect speech(tab).starts_with("Hello")
  wait(2s)
  expect frosty_spots(tab) == 0
}
