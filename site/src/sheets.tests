import test_tabs { css, wait }
import ./player { open_saved, played_by_caddie, reading }

with test_tabs

test "a double click on Next hole is no stroke, but one on the hole a second later is two" {
  set_time_limit(120s)
  tab = open_saved(played_by_caddie(1))
  wait(2s)
  tab.double_click("Next hole")
  expect reading(tab, "Hole") == "2/6" and reading(tab, "Strokes") == "0"
  wait(1s)
  tab.double_click(css(".stage"))
  expect reading(tab, "Strokes") == "2"
}

test "a double touch on Next hole is no stroke on a phone" {
  set_time_limit(120s)
  tab = open_saved(played_by_caddie(1))
  tab.resize(390, 800)
  wait(2s)
  tab.tap("Next hole")
  wait(150ms)
  tab.tap(each(css(".stage"), "Stroke"))
  expect reading(tab, "Hole") == "2/6" and reading(tab, "Strokes") == "0"
}
