import test_tabs { BrowserTab, css, wait }
import ./opening { open_course, open_saved, reopen, saved_text, with_saved }
import ./player { ask_to_start_over, reading, tap }
import ./rules/samples { finished_holes, played }

with test_tabs

test "a stray R and Space erase nothing from a finished round, and a yes erases just one hole" {
  set_time_limit(3m)
  tab = with_saved(open_course(), finished_holes(6))
  wait(2s)
  tab.click("Close")
  tab.press("r")
  expect tab.is_visible("Restart hole 6?") and tab.is_visible("That erases its 9 strokes.")
  tab.press("space")
  expect tab.count(css("dialog")) == 0
  expect tab.texts(css(".score dd")) == ["6/6", "9", "9", "−2"]
  reopen(tab)
  expect tab.texts(css(".score dd")) == ["6/6", "9", "9", "−2"]

  tab.press("r")
  tab.click("Restart it")
  expect tab.texts(css(".score dd")) == ["6/6", "9", "0", "−2"]
  tab.click("Scorecard")
  expect tab.texts(css(".tile .strokes")) == ["3", "5", "4", "6", "7", "0"]
}

type Way = by_key | by_button | by_card | by_starting_over

fn ask(tab: BrowserTab, way: Way) {
  match way {
    :by_key => tab.press("r")
    :by_button => tab.click("Restart the hole")
    :by_card => {
      tab.click("See the card")
      tab.click(css("dialog button", text: "Restart the hole"))
    }
    :by_starting_over => ask_to_start_over(tab)
  }
}

fn yes(way: Way) -> Text {
  if way == :by_starting_over { "Erase it" } else { "Restart it" }
}

test "however a restart is asked for, nothing goes until the yes, which is good for one restart" {
  set_time_limit(120s)
  way = each(Way.all)
  plays = finished_holes(1)
  tab = open_saved(plays)
  ask(tab, way)
  expect tab.stored(:local, "round/1") == saved_text(plays) and tab.is_focused("Cancel")
  tab.click(yes(way))
  expect tab.stored(:local, "round/1") == saved_text([played(1, [], 0)])
  expect tab.count(css("dialog")) == 0
  for key in ["space", "r"] { tab.press(key) }
  expect tab.stored(:local, "round/1") == saved_text([played(1, [0], 0)])
}

test "however a restart is asked for, a yes erases nothing once another tab has changed the round" {
  set_time_limit(120s)
  (way, is_heard) = (each(Way.all), each(true, false))
  plays = finished_holes(1)
  tab = open_saved(plays)
  ask(tab, way)
  newer = saved_text(plays + [played(2, [5], 5)])
  tab.store(:local, "round/1", newer, is_heard: is_heard)
  expect tab.is_visible(yes(way)) == not is_heard
  if not is_heard { tab.click(yes(way)) }
  expect tab.stored(:local, "round/1") == newer
  expect tab.texts(css(".score dd")) == ["2/6", "5", "1", "E"]
}

test "a hole with no strokes restarts at once" {
  tab = open_course()
  wait(1s)
  tab.press("r")
  expect tab.count(css("dialog")) == 0
  tap(tab)
  expect tab.stored(:local, "round/1") == saved_text([played(1, [0], 0)])
}

test "while the question is open nothing is a stroke, and the ball goes on from where it was" {
  set_time_limit(120s)
  tab = open_course()
  tap(tab)
  tab.click("Restart the hole")
  expect tab.is_visible("Restart hole 1?") and tab.is_visible("That erases its 1 stroke.")
  wait(10s)
  tab.click(css("dialog h2"))
  for key in ["space", "r", "p"] { tab.press(key) }
  if each(true, false) { tab.press("escape") } else { tab.click("Cancel") }
  expect reading(tab, "Strokes") == "1" and reading(tab, "Speed") == "108 m/s"
  tab.press("space")
  expect tab.stored(:local, "round/1") == saved_text([played(1, [0, 0], 0)])
  expect reading(tab, "Speed") == "120 m/s"
  wait(1s)
  expect reading(tab, "Speed") != "120 m/s"
}

test "the card waits for the answer, and Cancel leaves it due, open or put away, as it was" {
  set_time_limit(120s)
  tab = open_saved(finished_holes(1))
  ask(tab, :by_key)
  wait(3s)
  expect tab.count(css("dialog")) == 1 and tab.is_focused("Cancel")
  tab.press("escape")
  expect tab.is_visible("Next hole")

  tab.click(css("dialog button", text: "Restart the hole"))
  tab.press("escape")
  expect tab.count(css("dialog")) == 1 and tab.is_visible("Next hole")

  for key in ["escape", "r", "escape"] { tab.press(key) }
  wait(3s)
  expect tab.count(css("dialog")) == 0 and reading(tab, "Strokes") == "3"
}

test "a tab that was asking follows another to the next hole" {
  set_time_limit(120s)
  asking = open_saved([played(1, [62, 347, 820], 1000)])
  asking.press("r")
  other = open_course()
  wait(3s)
  other.click("Next hole")
  other.press("space")
  for tab in [asking, other] {
    expect tab.count(css("dialog")) == 0 and tab.texts(css(".score dd")) == ["2/6", "5", "1", "E"]
  }
}

test "a stroke on another course leaves the question standing" {
  set_time_limit(120s)
  tab = open_course()
  for key in ["space", "r"] { tab.press(key) }
  tap(open_course(2))
  tab.click("Restart it")
  expect reading(tab, "Strokes") == "0"
}

test "Back takes the question away, and both courses keep their strokes" {
  set_time_limit(120s)
  tab = open_course()
  tap(tab)
  for label in ["Course 1", "Play today's"] { tab.click(label) }
  for key in ["space", "space", "r"] { tab.press(key) }
  expect tab.is_visible("That erases its 2 strokes.")
  tab.back()
  expect tab.count(css("dialog")) == 0 and reading(tab, "Strokes") == "1"
  tab.forward()
  expect reading(tab, "Strokes") == "2"
}
