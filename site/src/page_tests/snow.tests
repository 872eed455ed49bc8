// Snowfall, snowballs and the shake that they set off.
import test_tabs { BrowserTab, becomes_true, css, wait }
import ../picture/camera { Camera }
import ../rules/geometry { xy }
import ../rules/tally { Tally }
import ./helpers/readings { color, load, part_load, part_loads, speech, spring, stored }
import ./helpers/twins { opened_world, run_frames }
import ./helpers/visitor { drag, groom_all_over, open_page, throw_snowballs }

with test_tabs

test "snow doesn't pile up while the tab is hidden" {
  set_time_limit(120s)
  tab = open_page()
  before = load(tab)
  tab.hide()
  wait(5m)
  tab.show()
  wait(250ms)
  expect (load(tab) - before).abs() <= 3 and spring(tab) == 0
}

test "snowballs on his right arm make him shake that first, and the drift there goes" {
  set_time_limit(120s)
  tab = open_page()
  expect color(tab, 290.0, -350.0).b < 150
  throw_snowballs(tab, 6, 290.0, -350.0)
  expect becomes_true(2s, () => speech(tab).starts_with("Uh-oh"))
  expect load(tab) == 100 and tab.texts(css(".first")) == ["Most snow: Right arm"]
  expect color(tab, 290.0, -350.0).b > 230

  expect becomes_true(2s, () => not speech(tab).starts_with("Uh-oh"))
  expect speech(tab) == "BRRRRR! Right arm first!"
  expect becomes_true(2s, () => speech(tab) == "Head!")
  wait(4s)
  expect load(tab) < 20 and color(tab, 290.0, -350.0).b < 150
}

fn white_spots_in_beard(tab: BrowserTab) -> Int {
  [-60.0, -45.0, -30.0, -15.0, 0.0, 15.0, 30.0, 45.0, 60.0].count(x => {
    spot = color(tab, x, -455.0)
    min(spot.r, spot.b) > 240
  })
}

test "a snowball on his nose ends up in his beard, and four more make him shake his head first" {
  set_time_limit(120s)
  tab = open_page()
  throw_snowballs(tab, 1, 600.0, -500.0)
  first_load = load(tab)
  wait(500ms)
  expect (load(tab) - first_load).abs() <= 1 and white_spots_in_beard(tab) <= 1

  throw_snowballs(tab, 1, 0.0, -575.0)
  wait(500ms)

  // Flakes land meanwhile, so he's compared with a twin that both snowballs missed.
  var twin = opened_world()
  for _ in 0..2 {
    twin.throw_snowball(xy(600.0, -500.0))
    for _ in 0..30 { twin.advance() }
  }

  shown = part_loads(tab)
  for i, (part, missed) in Tally(twin.monster.coat).loads {
    expect if part == :head { 12 <= shown[i] - missed <= 13 } else { shown[i] == missed }
  }

  expect white_spots_in_beard(tab) >= 6

  throw_snowballs(tab, 4, 0.0, -575.0)
  expect becomes_true(1s, () => speech(tab).starts_with("Uh-oh"))
  expect becomes_true(2s, () => speech(tab) == "BRRRRR! Head first!")
}

test "combed bare as he winds up, he calms down and says so" {
  set_time_limit(120s)
  tab = open_page()
  throw_snowballs(tab, 8, 0.0, -335.0)
  expect becomes_true(1s, () => speech(tab).starts_with("Uh-oh"))
  tab.click("Comb")
  groom_all_over(tab)
  expect becomes_true(2s, () => not speech(tab).starts_with("Uh-oh"))
  expect speech(tab) == "Phew! That was close."
}

test "a drag with a snowball throws just one, to where the press came down" {
  set_time_limit(120s)
  tab = open_page()
  var twin = opened_world()
  tab.click("Snowball")
  drag(tab, [xy(550.0, 620.0), xy(730.0, 620.0)])
  twin.throw_snowball(Camera(1280.0, 800.0).on_stage(xy(550.0, 620.0)))
  wait(500ms)
  run_frames(edit twin, 2)
  expect part_load(tab, :left_leg) == 12 and part_load(tab, :right_leg) == 0
  expect part_loads(tab) == Tally(twin.monster.coat).loads.map(((_, percent)) => percent)
  expect stored(tab) is none and tab.is_disabled("Oops")
}
