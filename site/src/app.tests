import test_tabs { css, open_tab, wait }

with test_tabs

test "the page draws a fairway" {
  tab = open_tab("/")
  wait(100ms)
  middle = tab.color_at(css(".scenery"), 640.0, 400.0)
  expect middle.g > middle.r
}
