// Several tabs that share one save.
import random
import test_tabs { BrowserTab, becomes_true, css, wait }
import ../keeper { storage_key }
import ../rules/body { Part }
import ../rules/geometry { xy }
import ../rules/keepsake { Keepsake }
import ../rules/planting { plant_strands }
import ../rules/strand { Lie }
import ../rules/world { World }
import ./helpers/readings { boxed, kept, ribbon_at, speech, spring, stored }
import ./helpers/twins { knot, reload, run_frames }
import ./helpers/visitor {
  Pointer, ask_for_new_monster, clip_bow, comb_part, drag, hurry, open_page, pixel, point, tap,
}

with test_tabs

const across_leg = [pixel(-150.0, -60.0), pixel(-80.0, -60.0)]

fn lies_on(keepsake: Keepsake, part: Part) -> List<Lie> {
  var rng = random.new(keeper.seed)
  strands = keepsake.restyle(plant_strands(edit rng))
  strands.filter(strand => strand.root.part == part).map(strand => strand.lie)
}

test "two tabs take turns with one monster, and only a change is saved" {
  set_time_limit(180s)
  (first, second) = (open_page(), open_page())
  clip_bow(first, -112.0)
  clipped = kept(first)
  expect clipped.bows.boxed().size == 1
  for key in ["c", "up", "up"] { second.press(key) }
  combed = kept(first)
  expect combed.bows == clipped.bows and combed.hairstyle != clipped.hairstyle

  // A snowball, a bounce and a tap of the comb change neither hairstyle nor bows.
  for key in ["s", "b", "c"] { first.press(key) }
  tap(first, xy(0.0, -300.0))
  wait(2s)
  expect stored(first) == combed.write()

  clip_bow(first, 112.0)
  second.close()
  twin = reload(first)
  expect boxed(first) == 0 and twin.keepsake().hairstyle == combed.hairstyle
}

// He's left with three bows, one of them on his right leg, and his head combed up.
fn dress_up(tab: BrowserTab) {
  wait(5s)
  comb_part(tab, :tummy, :down)
  comb_part(tab, :head, :up)
  clip_bow(tab, 112.0)
  expect kept(tab).bows.all.size == 3 and boxed(tab) == 2
}

test "a second tab takes up the first's hairstyle and bows, and a ruffle there loses none" {
  set_time_limit(240s)
  is_side_by_side = each(false, true)
  (first, second) = (open_page(), open_page())
  if not is_side_by_side {
    second.press("left")
    second.hide()
  }

  dress_up(first)
  (saved, dressed) = (stored(first), kept(first))
  if not is_side_by_side {
    second.show()
    expect boxed(second) == 2 and second.is_disabled("Oops")
    wait(1s)
    var twin = World(keeper.seed, saved: dressed.write())
    run_frames(edit twin, 4)
    expect ribbon_at(second, knot(twin, 0)) == :blue and stored(second) == saved
  }

  drag(second, across_leg)
  _ = reload(first)
  expect kept(first).bows == dressed.bows and boxed(first) == 2
  expect lies_on(kept(first), :head) == lies_on(dressed, :head)
  expect lies_on(kept(first), :left_leg) != lies_on(dressed, :left_leg)
}

// These change nothing on his head. The arrows go on from wherever the pointer is.
type Touch = stroke | drag_on | arrow | bow_by_hand | bow_by_key | oops

fn Touch.make(self, tab: BrowserTab) {
  match self {
    :stroke => drag(tab, across_leg)
    :drag_on => {
      point(tab, -150.0, -60.0)
      tab.pointer_up()
    }
    :arrow => tab.press("left")
    :bow_by_hand => tap(tab, xy(112.0, -80.0))
    :bow_by_key => tab.press("t")
    :oops => tab.press("z")
  }
}

test "whatever a child does first in a tab, it's done to the monster that was saved last" {
  set_time_limit(480s)
  tabs = [open_page(), open_page()]
  var rng = random.new(each(0..2)), latest = World(keeper.seed).keepsake()
  for round in 0..24 {
    (tab, touch) = (tabs[rng.below(2)], Touch.all[round % Touch.all.size])
    tab.click(if touch == :bow_by_hand { "Bow" } else { ["Ruffle", "Comb"][rng.below(2)] })
    drag(tab, across_leg)
    if touch == :drag_on { tab.pointer_down() }

    // A third tab restyles him and may win a bow. This one may be told, or may have slept through
    // it.
    for edit lie in latest.hairstyle { lie.curl = F64(round) / 32.0 }
    if rng.below(2) == 0 { _ = latest.bows.add() }
    tab.store(:local, storage_key, latest.write(), is_heard: rng.below(3) == 0)
    touch.make(tab)

    now = kept(tab)
    expect now.bows.all.size == latest.bows.all.size and boxed(tab) == now.bows.boxed().size
    expect lies_on(now, :head) == lies_on(latest, :head)
    expect if touch == :oops { now == latest } else { now != latest }
  }
}

test "a tab that slept through a save has taken it up when it's back in sight" {
  set_time_limit(120s)
  tab = open_page()
  drag(tab, across_leg)
  expect stored(tab) is not none
  var newer = kept(tab)
  _ = newer.bows.add()
  tab.hide()
  tab.store(:local, storage_key, newer.write(), is_heard: false)
  tab.show()
  expect boxed(tab) == 3 and tab.is_disabled("Oops") and kept(tab) == newer
}

test "a landing in one window doesn't save over the bows that another has just won" {
  set_time_limit(180s)
  is_heard = each(true, false)
  tab = open_page()
  wait(5s)
  comb_part(tab, :tummy, :down)
  var newer = kept(tab)
  for _ in 0..3 { _ = newer.bows.add() }
  hurry(tab, () => {
    expect becomes_true(6s, () => tab.is_visible("Get the ice off"))
    for _ in 0..2 { tab.press("b") }
    tab.store(:local, storage_key, newer.write(), is_heard: is_heard)
    wait(3s)
  })

  expect kept(tab) == newer and boxed(tab) == 6
}

test "two windows that are stroked at the same time keep both strokes" {
  set_time_limit(120s)
  (first, second) = (open_page(), open_page())
  var last = World(keeper.seed).keepsake()
  for (tab, y) in [(first, -60.0), (second, -700.0)] { Pointer.mouse.press(tab, pixel(-150.0, y)) }

  for x in [-110.0, -70.0] {
    for (tab, y, stroked, other) in [
      (first, -60.0, Part.left_leg, Part.head),
      (second, -700.0, Part.head, Part.left_leg),
    ] {
      point(tab, x, y)
      now = kept(tab)
      expect lies_on(now, stroked) != lies_on(last, stroked)
      expect lies_on(now, other) == lies_on(last, other)
      last = now
    }
  }
}

test "a new monster in an untouched tab replaces the one that another tab saved" {
  set_time_limit(120s)
  (first, second) = (open_page(), open_page())
  clip_bow(first, -112.0)
  ask_for_new_monster(second)
  second.click("Yes, start over")
  wait(1s)
  _ = reload(first)
  expect boxed(first) == 2
}

test "a second tab takes up a new monster, and keeps its tool, Peek and sound" {
  set_time_limit(240s)
  (first, second) = (open_page(), open_page())
  for button in ["Comb", "Peek", "Sound"] { second.click(button) }
  dress_up(first)
  clip_bow(first, -112.0)
  expect boxed(second) == 1

  second.hide()
  ask_for_new_monster(first)
  first.click("Yes, start over")
  second.show()
  expect boxed(second) == 2 and stored(second) is none
  for (button, is_on) in [("Comb", "true"), ("Peek", "true"), ("Sound", "false")] {
    expect second.attribute(button, "aria-pressed") == is_on
  }

  drag(second, across_leg)
  expect stored(second) is not none
  new = World(keeper.seed).keepsake()
  expect kept(second).bows == new.bows and lies_on(kept(second), :head) == lies_on(new, :head)
}

test "neither a damaged save nor a failure to save makes an open tab give up what it has" {
  set_time_limit(240s)
  tab = open_page()
  harm = each("cut short", "doesn't fit", "full", "always full")
  if harm != "always full" { clip_bow(tab, 112.0) }
  tab.set_storage_full(harm.ends_with("full"))
  if harm == "always full" { clip_bow(tab, 112.0) }
  comb_part(tab, :head, :up)
  expect (stored(tab) is none) == (harm == "always full")
  tab.hide()
  if harm == "cut short" { tab.store(:local, storage_key, kept(tab).write()[..100]) }
  if harm == "doesn't fit" {
    tab.store(:local, storage_key, Keepsake { ..kept(tab), hairstyle: [] }.write())
  }

  saved = stored(tab)
  tab.show()
  wait(500ms)
  expect boxed(tab) == 1 and not tab.is_disabled("Oops") and stored(tab) == saved

  tab.set_storage_full(false)
  drag(tab, across_leg)
  expect lies_on(kept(tab), :head).all(lie => lie.angle.sin() < -0.9)
}

test "a tab that opens on a damaged save can't take the bows from one that's still open" {
  set_time_limit(180s)
  first = open_page()
  wait(5s)
  comb_part(first, :tummy, :down)
  first.store(:local, storage_key, "damaged")
  second = open_page()
  for _ in 0..2 { drag(second, across_leg) }
  expect (boxed(first), boxed(second)) == (3, 2)
  drag(first, across_leg)
  expect boxed(second) == 3 and kept(first).bows.all.size == 3
}

test "catching up ends a wish quietly and keeps Spring, and the next wish comes five seconds later" {
  set_time_limit(180s)
  (first, second) = (open_page(), open_page())
  first.hide()
  drag(second, [pixel(-300.0, -730.0), pixel(300.0, -730.0)])
  expect becomes_true(6s, () => speech(second) == "Will you untangle my tummy?")
  before = spring(second)
  expect before > 0

  second.hide()
  first.show()
  first.click("Bow")
  drag(first, [xy(556.0, 615.0)])
  first.hide()
  second.show()
  expect second.count(css(".wanted")) == 0 and speech(second).starts_with("Hello")
  expect boxed(second) == 1 and spring(second) == before
  wait(4500ms)
  expect second.count(css(".wanted")) == 0
  wait(500ms)
  expect speech(second) == "Will you bounce my ice off?"
}

test "the question about a new monster stays open as a tab catches up, and a no saves nothing" {
  set_time_limit(120s)
  (first, second) = (open_page(), open_page())
  ask_for_new_monster(second)
  second.hide()
  first.click("Bow")
  drag(first, [xy(556.0, 615.0)])
  saved = stored(first)

  second.show()
  expect second.is_visible("Get a new monster?")
  second.click("No, keep him")
  second.click("Let’s play")
  expect boxed(second) == 1 and saved is not none and stored(second) == saved
}
