import test_tabs { css, open_tab, wait }

with test_tabs

test "an orange monster stands against a blue sky" {
  tab = open_tab("/")
  wait(100ms)
  fur = tab.color_at(css("canvas"), 640.0, 450.0)
  sky = tab.color_at(css("canvas"), 400.0, 30.0)
  expect fur.r > fur.b + 60 and sky.b > sky.r + 30
}
