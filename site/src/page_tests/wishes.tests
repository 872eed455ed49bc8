// His wishes, as a child sees them.
import test_tabs { BrowserTab, becomes_true, css, wait }
import ../rules/body { Part }
import ../rules/geometry { Vector, from_angle, xy }
import ../rules/world { World }
import ./helpers/readings { boxed, color, speech, spring }
import ./helpers/twins { bounce_twin_to_the_top, opened_world, run_frames }
import ./helpers/visitor {
  bounce_ice_off, bounce_to_the_top, comb_part, groom_all_over, open_page, tap,
}

with test_tabs

// The picture in his speech, and the buttons that are marked.
fn asked_for(tab: BrowserTab) -> List<Text> {
  if tab.count(css(".wanted")) == 0 { return tab.texts(css(".wished")) }
  outline = tab.attribute(css(".wanted path:first-child"), "d")
  expect outline == tab.attribute(css(".wished path:first-child"), "d")
  [tab.name_of(css(".wanted"))] + tab.texts(css(".wished"))
}

fn percent_done(tab: BrowserTab) -> Int {
  fullness = tab.bounding_box(css(".progress .bar span")).width
    / tab.bounding_box(css(".progress .bar")).width
  percent = tab.attribute(css(".progress"), "aria-valuenow")?.to_int() else panic("it has no value")
  expect (fullness * 100.0).is_near(F64(percent), 0.5)
  percent
}

// `spot` is a point of the part as he stands still.
fn is_marked(tab: BrowserTab, twin: World, part: Part, spot: Vector) -> Bool {
  at = twin.monster.pose.frame(part).place(spot)
  seen = color(tab, at.x, at.y + twin.view_lift)
  (seen.r, seen.g, seen.b) == (0xff, 0xf3, 0x5c)
}

// The parts that have a ring round them.
fn ringed(tab: BrowserTab, twin: World) -> List<Part> {
  Part.all.filter(part => {
    [0.6, 1.6, 2.6, 3.9, 5.5].count(angle => {
      spot = part.center + (from_angle(angle) * (part.radii + 22.0)).rotate(from_angle(part.tilt))
      is_marked(tab, twin, part, spot)
    }) >= 4
  })
}

test "his first wish is for a comb, and the ring stays on his tummy as he leaps" {
  set_time_limit(180s)
  tab = open_page()
  var twin = opened_world()
  wait(4s)
  run_frames(edit twin, 16)
  expect boxed(tab) == 2 and asked_for(tab).is_empty() and ringed(tab, twin).is_empty()
  wait(750ms)
  run_frames(edit twin, 3)
  expect speech(tab) == "Will you untangle my tummy?" and asked_for(tab) == ["Comb", "Comb"]
  expect ringed(tab, twin) == [:tummy]

  bounce_to_the_top(tab)
  bounce_twin_to_the_top(edit twin)
  expect twin.view_lift > 100.0 and ringed(tab, twin) == [:tummy]
  expect speech(tab) == "Boing!" and asked_for(tab) == ["Comb", "Comb"]
}

test "a comb, a bounce and a style each win a bow" {
  set_time_limit(240s)
  tab = open_page()
  wait(5s)
  groom_all_over(tab)
  expect boxed(tab) == 2 and tab.attribute(css(".progress"), "aria-valuenow") == "0"

  // This finds one of his tummy's ten locks.
  tab.click("Comb")
  tap(tab, xy(-110.0, -240.0))
  expect percent_done(tab) == 10 and speech(tab) == "Ahhh. That’s the spot."

  before = spring(tab)
  comb_part(tab, :tummy, :down)
  expect speech(tab) == "Thank you! Here's a bow."
    and boxed(tab) == 3
    and spring(tab) >= before + 10
  expect asked_for(tab).is_empty()
  expect tab.attribute(css(".gift path:first-child"), "fill") == "#a05cff"

  // With no icicles, his hint would be about his frost.
  groom_all_over(tab)
  wait(4s)
  expect boxed(tab) == 3 and tab.count(css(".gift")) == 0
  wait(1s)
  expect speech(tab) == "Will you bounce my ice off?" and asked_for(tab) == ["Bounce", "Bounce!"]
  bounce_ice_off(tab)
  expect boxed(tab) == 4

  expect becomes_true(6s, () => speech(tab) == "Will you comb my head up?")
  expect asked_for(tab) == ["Comb", "Comb"]
  comb_part(tab, :head, :up)
  expect speech(tab) == "Thank you! Here's a bow." and boxed(tab) == 5
}

// How many spots are marked in a row across the left side of his head.
fn marked_in_row(tab: BrowserTab, y: F64) -> Int {
  List
    .filled_by(25, i => color(tab, -250.0 + F64(i) * 5.0, y))
    .count(seen => (seen.r, seen.g, seen.b) == (0xff, 0xf3, 0x5c))
}

test "the arrow for his head up has its point at the top" {
  set_time_limit(240s)
  tab = open_page()
  wait(5s)
  comb_part(tab, :tummy, :down)
  bounce_ice_off(tab)
  expect becomes_true(6s, () => tab.is_visible("Style head up"))
  widths = List.filled_by(17, i => marked_in_row(tab, -680.0 + F64(i) * 10.0))
  widest = widths.find(widths.max() else 0) else panic("there are no rows")

  // Its head tapers above the widest row, and its shaft goes on below.
  expect widths[widest] >= 12
    and widths[widest - 1] > widths[widest + 2]
    and widths[widest + 4] >= 5
}

test "his wish waits with him while the tab is hidden" {
  set_time_limit(120s)
  tab = open_page()
  wait(5s)
  tab.hide()
  wait(5m)
  tab.show()
  wait(250ms)
  expect speech(tab) == "Will you untangle my tummy?"
}
