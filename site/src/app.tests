import test_tabs { css, open_tab, wait }
import ./rules/body { Part }
import ./rules/world { World }
import ./visitor { icicles, load, locks, open_page, stage }

with test_tabs

test "an orange monster stands against a blue sky" {
  tab = open_page()
  fur = tab.color_at(stage, 640.0, 450.0)
  sky = tab.color_at(stage, 400.0, 30.0)
  expect fur.r > fur.b + 60 and sky.b > sky.r + 30
}

test "the gauges show what's on his coat" {
  coat = World(play.seed).monster.coat
  tab = open_tab("/")
  expect load(tab) == coat.snow() / 400
  expect tab.texts(css(".parts li")).sorted()
    == Part.all.map(part => "{part.label} {coat.snow_on(part) / 400}%").sorted()
  expect tab.texts(css(".first")) == ["Shakes first: Head"]
  expect tab.has_text(css(".snowiest"), "Head")
  expect locks(tab) == coat.clumps().size
  expect icicles(tab) == coat.clumps().count(lock => lock.any(i => coat.moisture[i].ice >= 20))
}
