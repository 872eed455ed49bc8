// The help, and how it fits a window.
import test_tabs { css }
import ./helpers/visitor { open_page }

with test_tabs

test "the help opens and closes, and the keys rest meanwhile" {
  set_time_limit(120s)
  tab = open_page()
  tab.click("Help")
  expect tab.has_text(css("dialog"), "Pick up the comb")
  expect tab.has_text(css("dialog ul"), "Oops") and tab.has_text(css("dialog dl"), "Oops")
  tab.press("c")
  tab.click("Let’s play")
  expect tab.count(css("dialog")) == 0 and tab.attribute("Ruffle", "aria-pressed") == "true"
}

test "the help opens at its beginning on a phone that's on its side" {
  set_time_limit(120s)
  tab = open_page()
  tab.resize(667, 375)
  tab.click("Help")
  expect tab.bounding_box(css("dialog h2")).y >= 0.0
}

test "in any window, the help opens with its title and its way out in sight" {
  set_time_limit(120s)
  tab = open_page()
  for (width, height) in [(1280, 800), (1366, 620), (320, 568), (820, 1100), (568, 260)] {
    tab.resize(width, height)
    tab.click("Help")
    sheet = tab.bounding_box(css("dialog"))
    for box in tab.bounding_boxes(css("dialog h2, dialog button")) {
      expect box.y >= sheet.y and box.y + box.height <= sheet.y + sheet.height
    }

    // A double tap on "New monster" mustn't answer yes.
    asking = tab.bounding_box("New monster")
    tab.click("New monster")
    expect not tab.bounding_box("Yes, start over").overlaps(asking)
    expect not tab.overflows_horizontally(css("dialog button"))
    tab.click("No, keep him")
    tab.click("Let’s play")
  }
}
