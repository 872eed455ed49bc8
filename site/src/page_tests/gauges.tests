// The panel that shows what he carries.
import test_tabs { css, open_tab, wait }
import ../keeper
import ../rules/body { Part }
import ../rules/world { World }
import ./helpers/readings { icicles, load, locks, numbers, part_loads }
import ./helpers/visitor { groom_all_over, open_page }

with test_tabs

test "the gauges show what's on his coat" {
  set_time_limit(120s)
  coat = World(keeper.seed).monster.coat
  tab = open_tab("/")
  expect load(tab) == coat.snow() / 400
  expect tab.texts(css(".parts li")).sorted()
    == Part.all.map(part => "{part.label} {coat.snow_on(part) / 400}%").sorted()
  expect tab.texts(css(".first")) == ["Most snow: Head"]
  expect tab.has_text(css(".snowiest"), "Head")
  expect locks(tab) == coat.clumps().size
  expect icicles(tab) == coat.clumps().count(lock => lock.any(i => coat.moisture[i].ice >= 20))
}

test "a bar is as full as its number says" {
  set_time_limit(120s)
  tab = open_page()
  for gauge in [".gauges .meter", ".snowiest"] {
    fullness =
      tab.bounding_box(css("{gauge} .bar span")).width / tab.bounding_box(css("{gauge} .bar")).width
    expect (fullness * 100.0).is_near(F64(numbers(tab, "{gauge} .number")[0]), 0.5)
  }
}

test "as the first flakes land on him, the panel marks no part until one shows 1%" {
  set_time_limit(120s)
  tab = open_page()
  tab.click("Comb")
  groom_all_over(tab)
  tab.set_frame_rate(20)
  while part_loads(tab).all(percent => percent == 0) {
    expect tab.texts(css(".first")) == ["No snow to shake"] and tab.count(css(".snowiest")) == 0
    wait(50ms)
  }

  expect tab.texts(css(".first")) == ["Most snow: Head"]
  expect tab.texts(css(".snowiest")) == ["Head 1%"]
}
