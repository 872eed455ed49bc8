// Where the panels, buttons and speech go in each window.
import test_tabs { BrowserTab, becomes_true, css, wait }
import ./helpers/readings { speech }
import ./helpers/visitor { bounce_ice_off, comb_part, hurry, open_page }

with test_tabs

fn check_layout(tab: BrowserTab, width: Int, height: Int) {
  tab.resize(width, height)
  boxes = tab.bounding_boxes(css("h1, .panel, button"))
  for i, box in boxes {
    expect box.x >= 0.0 and box.x + box.width <= F64(width) and box.y + box.height <= F64(height)
    expect not boxes[..i].any(other => other.overlaps(box))
  }

  expect not tab.overflows_horizontally(css(".gauges, .speech p, .progress, button"))
  small = tab.bounding_boxes(css(".extras button"))
  expect small.size == 4 and small.all(box => (box.width, box.height) == (44.0, 44.0))
}

test "nothing overlaps or spills in a small, tall or short window" {
  set_time_limit(120s)
  tab = open_page()
  for (width, height) in [
    (320, 568), (820, 1100), (667, 375), (1024, 768), (700, 560), (480, 420), (568, 260),
  ] {
    check_layout(tab, width, height)
  }
}

// The smallest windows that README.md allows, and those on each side of a change of layout.
fn check_tight_windows(tab: BrowserTab) {
  for height in [260, 300, 360, 420, 460, 500, 501, 620, 750] {
    widest_tall = height * 6 / 5
    for width in [320, 371, 480, widest_tall, widest_tall + 1, 568, 700, 900, 901] {
      if width >= 568 or height >= 420 { check_layout(tab, width, height) }
    }
  }

  // In these, Oops only just fits in line with the other small buttons.
  for (width, height) in [(320, 470), (320, 524), (1032, 501)] { check_layout(tab, width, height) }
}

test "nothing overlaps in any window that's large enough, even with his longest sayings" {
  set_time_limit(600s)
  tab = open_page()
  check_tight_windows(tab)

  // His hints come only between wishes.
  hurry(tab, () => wait(20s))
  comb_part(tab, :tummy, :left)
  expect becomes_true(4s, () => speech(tab).starts_with("Throw snowballs"))
  check_tight_windows(tab)

  hurry(tab, () => {
    for _ in 0..64 { tab.press("s") }
    expect becomes_true(10s, () => speech(tab).starts_with("We shook off"))
  })

  expect tab.is_visible("Snow again!")
  check_tight_windows(tab)
}

test "nothing overlaps with his longest wish showing, in winter or in spring" {
  set_time_limit(600s)
  tab = open_page()
  comb_part(tab, :head, :up)
  wait(5s)
  comb_part(tab, :tummy, :left)
  hurry(tab, () => {
    bounce_ice_off(tab)
    expect becomes_true(6s, () => speech(tab) == "Will you comb my right arm to the right?")
  })

  check_tight_windows(tab)

  hurry(tab, () => {
    for _ in 0..64 { tab.press("s") }
    expect becomes_true(10s, () => speech(tab).starts_with("We shook off"))
  })

  expect tab.is_visible("Style right arm right")
  check_tight_windows(tab)
}
