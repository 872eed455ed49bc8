// What a reload brings back, and getting a new monster.
import test_tabs { becomes_true, css, open_blank_tab, wait }
import ../keeper { storage_key }
import ../rules/geometry { xy }
import ../rules/world { World }
import ./helpers/readings { boxed, kept, pressed, ribbon_at, speech, spring, stored }
import ./helpers/twins { check_strands_shown, knot, opened_world, reload, run_frames }
import ./helpers/visitor {
  ask_for_new_monster, bounce_ice_off, clip_bow, comb_part, drag, hurry, open_page, set_up, tap,
  throw_snowballs,
}

with test_tabs

test "a reload brings back his hairstyle and bows, and an untouched tab undoes none of it" {
  set_time_limit(240s)
  idle = open_page()
  tab = open_page()
  expect stored(tab) is none
  comb_part(tab, :head, :up)
  clip_bow(tab, -112.0)
  expect spring(tab) > 0
  saved = stored(tab)

  // The idle tab's first wish comes meanwhile.
  wait(5s)
  idle.hide()
  idle.close()
  var twin = reload(tab)
  expect stored(tab) == saved and boxed(tab) == 1 and spring(tab) == 0
  expect ribbon_at(tab, knot(twin, 0)) == :blue and knot(twin, 0).x < -80.0
  expect twin.monster.coat.strands.all(
    strand => strand.root.part != :head or strand.lie.angle.sin() < -0.9
  )

  // The bow would hide some strands.
  tab.click("Bow")
  tap(tab, knot(twin, 0))
  tab.click("Peek")
  wait(250ms)
  run_frames(edit twin, 1)
  check_strands_shown(tab, twin)
}

test "a bow that's won by a landing is saved" {
  set_time_limit(180s)
  tab = open_page()
  wait(5s)
  comb_part(tab, :tummy, :down)
  hurry(tab, () => bounce_ice_off(tab))
  _ = reload(tab)
  expect boxed(tab) == 4
}

test "with 12 bows kept he just says thanks, and wears the same five after it snows again" {
  set_time_limit(240s)
  var keepsake = World(keeper.seed).keepsake()
  for _ in 0..10 { _ = keepsake.bows.add() }
  var twin = World(keeper.seed, saved: keepsake.write())
  for x in [-150.0, -90.0, 90.0, 150.0] { twin.tap_bow(xy(x, -60.0)) }
  twin.tap_bow(xy(0.0, -170.0))
  tab = open_blank_tab()
  tab.store(:local, storage_key, twin.keepsake().write())
  tab.visit("/")
  _ = set_up(tab)
  wait(5s)
  comb_part(tab, :tummy, :down)
  expect speech(tab) == "Thank you!" and boxed(tab) == 7 and spring(tab) >= 10
  expect tab.count(css(".gift")) == 0

  throw_snowballs(tab, 64, 0.0, -335.0)
  hurry(tab, () => {
    expect becomes_true(10s, () => tab.is_visible("Snow again!") and tab.count(css(".wished")) == 1)
  })

  tab.click("Snow again!")
  expect boxed(tab) == 7 and kept(tab).bows == twin.bows
}

test "with a save that's cut short, he opens as on a first visit" {
  set_time_limit(120s)
  var world = opened_world()
  world.tap_bow(xy(-112.0, -80.0))
  text = world.keepsake().write()
  (saved, bows) = each((text[..], 1), (text[..text.size - 2], 2))
  tab = open_blank_tab()
  tab.store(:local, storage_key, saved)
  tab.visit("/")
  expect boxed(tab) == bows and speech(tab).starts_with("Hello")
}

test "with the storage full, wishes and bows still work, and are saved once there's room" {
  set_time_limit(180s)
  tab = open_page()
  tab.set_storage_full(true)
  wait(5s)
  comb_part(tab, :tummy, :down)
  clip_bow(tab, -112.0)
  expect speech(tab) == "Thank you! Here's a bow." and boxed(tab) == 2 and stored(tab) is none

  tab.set_storage_full(false)
  clip_bow(tab, 112.0)
  expect reload(tab).bows.all.size == 3 and boxed(tab) == 1
}

test "a new monster comes only after a yes, and then everything is as on a first visit" {
  set_time_limit(240s)
  tab = open_page()
  first_screen = tab.screen()
  wait(5s)
  comb_part(tab, :tummy, :up)
  clip_bow(tab, -112.0)
  for button in ["Peek", "Sound"] { tab.click(button) }
  (saved, screen) = (stored(tab), tab.screen())

  // The focus starts on no.
  ask_for_new_monster(tab)
  tab.press("enter")
  tab.click("Let’s play")
  expect saved is not none and stored(tab) == saved and tab.screen() == screen

  tab.set_storage_full(each(false, true))
  ask_for_new_monster(tab)
  tab.click("Yes, start over")
  wait(500ms)
  expect tab.screen() == first_screen and boxed(tab) == 2 and stored(tab) is none
  var twin = opened_world()
  tab.click("Peek")
  wait(250ms)
  run_frames(edit twin, 1)
  check_strands_shown(tab, twin)

  _ = reload(tab)
  expect tab.screen() == first_screen and boxed(tab) == 2
}

test "the tool, Peek and sound aren't saved" {
  set_time_limit(120s)
  tab = open_page()
  for button in ["Comb", "Peek", "Sound"] { tab.click(button) }
  expect pressed(tab) == ["Comb", "Peek"] and stored(tab) is none

  drag(tab, [xy(600.0, 450.0), xy(680.0, 450.0)])
  expect kept(tab).hairstyle != opened_world().keepsake().hairstyle
  var twin = reload(tab)
  expect pressed(tab) == ["Ruffle", "Sound"]

  tab.click("Peek")
  wait(250ms)
  run_frames(edit twin, 1)
  check_strands_shown(tab, twin)
}
