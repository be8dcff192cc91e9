import test_tabs { css, role }
import ./player { open_course, reading }

with test_tabs

test "the help opens and lists the keys, and Space is a stroke again once it's closed" {
  tab = open_course()
  tab.click("How to play")
  tab.click("Keys")
  expect tab.is_visible("Take a stroke")
  tab.click("Play on")
  tab.press("space")
  expect reading(tab, "Strokes") == "1" and not tab.is_visible(role(:dialog))
}

test "everything fits a small screen, and the hole gets at least half of it" {
  set_time_limit(120s)
  (width, height) = each((340, 640), (390, 800), (800, 380), (768, 1024))
  tab = open_course(20270301)
  tab.resize(width, height)
  for box in tab.bounding_boxes(css("button, dd, h1, .tip")) {
    expect box.x + box.width <= F64(width) and box.y + box.height <= F64(height)
  }

  expect tab.bounding_box(css(".stage")).height >= F64(height) / 2.0
}

test "random use breaks nothing" {
  set_time_limit(3m)
  open_course().run_random_steps(40)
}

test "a click or a key is no stroke while any sheet is open" {
  set_time_limit(120s)
  tab = open_course()
  tab.click(each("How to play", "Scorecard", "Course 1"))
  tab.click(css("dialog h2"))
  tab.press("space")
  expect tab.is_visible(role(:dialog))
  tab.press("escape")
  expect reading(tab, "Strokes") == "0" and not tab.is_visible(role(:dialog))
}
