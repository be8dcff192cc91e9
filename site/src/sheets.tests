import test_tabs { BrowserTab, css, wait }
import ./opening { open_course, open_saved, saved_text }
import ./player { reading, strokes, tap }
import ./rules/samples { finished_holes, played }

with test_tabs

test "a double click on Next hole is no stroke, but one on the hole a second later is two" {
  set_time_limit(120s)
  tab = open_saved(finished_holes(1))
  wait(2s)
  tab.double_click("Next hole")
  expect reading(tab, "Hole") == "2/6" and reading(tab, "Strokes") == "0"
  wait(1s)
  tab.double_click(css(".stage"))
  expect reading(tab, "Strokes") == "2"
}

test "a double touch on Next hole is no stroke on a phone" {
  set_time_limit(120s)
  tab = open_saved(finished_holes(1))
  tab.resize(390, 800)
  wait(2s)
  tab.tap("Next hole")
  wait(150ms)
  tab.tap(each(css(".stage"), "Stroke"))
  expect reading(tab, "Hole") == "2/6" and reading(tab, "Strokes") == "0"
}

// Clicks and touches both the hole and Stroke, and returns how many of those four were strokes.
fn try_each_press(tab: BrowserTab) -> Int {
  before = strokes(tab)
  for target in [css(".stage"), "Stroke"] {
    tab.click(target)
    tab.tap(target)
  }

  strokes(tab) - before
}

fn expect_half_second_hold(tab: BrowserTab) {
  expect try_each_press(tab) == 0
  wait(450ms)
  expect try_each_press(tab) == 0
  wait(60ms)
  expect try_each_press(tab) == 4
}

test "whichever button closes a sheet or a question, the pointer is held back for half a second" {
  set_time_limit(5m)
  (is_holed, labels) = each(
    (false, "How to play/Play on"),
    (false, "How to play/Close"),
    (false, "Scorecard/Play on"),
    (false, "Course 1/New course"),
    (false, "Course 1/Play today's"),
    (false, "Stroke/Restart the hole/Cancel"),
    (false, "Stroke/Restart the hole/Restart it"),
    (false, "Stroke/Course 1/Start this one over/Erase it"),
    (true, "See the card/Next hole"),
    (true, "See the card/Restart the hole/Restart it"),
  )
  tab = if is_holed { open_saved(finished_holes(1)) } else { open_course() }
  for label in labels.split('/') { tab.click(label) }
  expect_half_second_hold(tab)
}

test "so it is when a slow click or touch outside a sheet closes it" {
  set_time_limit(120s)
  tab = open_course()
  tab.click("How to play")
  if each(true, false) {
    tab.point_at(css("dialog"), -100.0, 100.0)
    tab.pointer_down()
    wait(300ms)
    tab.pointer_up()
  } else {
    tab.finger_down(css("dialog"), -100.0, 100.0)
    wait(300ms)
    tab.finger_up()
  }

  expect_half_second_hold(tab)
}

test "keys aren't held back, and a sheet that a key closes holds nothing back" {
  set_time_limit(120s)
  tab = open_course()
  for label in ["How to play", "Play on"] { tab.click(label) }
  tab.press("space")
  expect strokes(tab) == 1
  tab.press_in("Stroke", "enter")
  expect strokes(tab) == 2

  wait(1s)
  for index, key in ["escape", "enter", "space"] {
    tab.click("How to play")
    tab.press(key)
    tap(tab)
    expect strokes(tab) == 3 + index
  }
}

test "a click that closes nothing holds nothing back" {
  tab = open_course()
  tab.click("Restart the hole")
  expect try_each_press(tab) == 4
}

test "nor does the click that opened a sheet, if another tab then closes it" {
  tab = open_course()
  tab.click("How to play")
  tab.store(:local, "round/1", saved_text([played(1, [0], 0)]))
  expect try_each_press(tab) == 4
}

test "the half second is real time at any pace, and the ball moves as usual in it" {
  set_time_limit(120s)
  key = each("p", "s", "f")
  tab = open_course()
  for pressed in ["space", key, "?"] { tab.press(pressed) }
  tab.tap("Play on")
  wait(450ms)
  expect try_each_press(tab) == 0
  if key == "f" { expect reading(tab, "Speed") != "108 m/s" }
  wait(60ms)
  expect try_each_press(tab) == 4
}
