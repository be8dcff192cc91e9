import test_tabs { css, wait }
import ./player { open_saved, played_by_caddie }

with test_tabs

test "a stray R and Space erase nothing from a finished round" {
  set_time_limit(3m)
  tab = open_saved(played_by_caddie(6))
  wait(2s)
  tab.click("Close")
  tab.press("r")
  tab.press("space")
  expect tab.texts(css(".score dd")) == ["6/6", "9", "9", "−2"]
  tab.reload()
  expect tab.texts(css(".score dd")) == ["6/6", "9", "9", "−2"]
}
