import test_tabs { BrowserTab, css, open_tab, wait }
import ./opening { open_challenge, saved_text, wait_for_check }
import ./player { reading, standing }
import ./rules/samples { a_with, a_with_late_presses, finished_holes, played, round_a }

with test_tabs

fn is_said_to_be_damaged(tab: BrowserTab) -> Bool {
  tab.is_visible("This challenge's link is damaged, so the course opens without it.")
}

test "a challenge gives the score to beat, and a double click on Play on is no stroke" {
  set_time_limit(5m)
  tab = open_challenge(round_a)
  expect tab.is_visible("The score to beat is 34") and not is_said_to_be_damaged(tab)
  expect tab.texts(css("dialog > footer button")) == ["Play on"]
  wait(2s)
  tab.double_click("Play on")
  expect tab.texts(css(".score dd")) == ["1/6", "3", "0", "E"]
    and tab.stored_keys(:local).is_empty()

  // The game stood still under the sheet.
  tab.press("space")
  expect tab.stored(:local, "round/1") == saved_text([played(1, [0], 0)])
}

test "the page opens before its link has been checked, and a check that's left behind is dropped" {
  set_time_limit(5m)
  tab = open_tab("/?course=1&beat={round_a}")
  expect tab.is_visible("Checking the link…")
  for label in ["Play on", "Course 1", "Play today's"] { tab.click(label) }
  wait_for_check()
  expect tab.count(css("dialog")) == 0 and standing(tab) == ""
  expect not is_said_to_be_damaged(tab)
}

test "a sheet that's closed while its link is being checked opens again with the score" {
  set_time_limit(5m)
  tab = open_tab("/?course=1&beat={round_a}")
  expect tab.is_visible("Checking the link…")
  tab.press("escape")
  expect tab.count(css("dialog")) == 0
  wait_for_check()
  expect tab.is_visible("The score to beat is 34") and reading(tab, "Strokes") == "0"
}

test "the longest holes that qualify, in strokes and in time, open as challenges" {
  set_time_limit(5m)
  (beat, strokes) = each((a_with_late_presses(96), 130), (a_with("214781.215066.215677"), 34))
  expect open_challenge(beat).is_visible("The score to beat is {strokes}")
}

test "a challenge keeps the player's round, asks before starting it over, and then stays" {
  set_time_limit(5m)
  plays = [played(1, [54, 388], 2000)]
  tab = open_challenge(round_a, plays: plays)
  for label in ["Start this one over", "Cancel"] { tab.click(label) }
  expect tab.stored(:local, "round/1") == saved_text(plays) and reading(tab, "Strokes") == "2"
  for label in ["Start this one over", "Erase it"] { tab.click(label) }
  expect tab.count(css("dialog")) == 0 and reading(tab, "Strokes") == "0"
  tab.reload()
  wait_for_check()
  expect tab.address() == "/?course=1&beat={round_a}" and tab.is_visible("The score to beat is 34")
}

test "choosing any course leaves a challenge, Back returns to it, and Forward closes its sheet" {
  set_time_limit(5m)
  seed = each(1, 2)
  tab = open_challenge(round_a)
  for label in ["Play on", "Course 1"] { tab.click(label) }
  tab.type("Course number", "{seed}")
  tab.click("Play it")
  expect tab.address() == "/?course={seed}" and tab.count(css("dialog")) == 0
  tab.back()
  wait_for_check()
  expect tab.is_visible("The score to beat is 34")
  tab.forward()
  tab.press("space")
  wait(1s)
  expect reading(tab, "Strokes") == "1" and reading(tab, "Speed") != "108 m/s"
}

// rival.tests has each kind of damage.
test "a damaged challenge says so, and opens its course with the saved round untouched" {
  set_time_limit(5m)
  plays = [played(1, [62], 62)]
  tab = open_challenge(each(a_with("62.347"), a_with("1000000000000"), ""), plays: plays)
  expect is_said_to_be_damaged(tab) and tab.count(css("dialog")) == 0
  expect reading(tab, "Strokes") == "1" and tab.stored(:local, "round/1") == saved_text(plays)
}

test "so does a challenge that names the wrong course, or none" {
  set_time_limit(5m)
  (query, seed) = each(("course=2&", 2), ("", 20270301), ("course=abc&", 20270301))
  tab = open_tab("/?{query}beat={round_a}")
  wait_for_check()
  expect is_said_to_be_damaged(tab) and tab.count(css("dialog")) == 0
  expect tab.name_of(css(".course")) == "Course {seed}"
}

test "a challenge on today's course has to name it, and Play today's leaves it" {
  set_time_limit(5m)
  holes = finished_holes(6, seed: 20270301).map(play => play.arcs.map(arc => "{arc.tick}"))
  beat = holes.map(presses => presses.join(".")).join("_")
  tab = open_tab("/?beat={beat}")
  expect is_said_to_be_damaged(tab)
  tab.visit("/?course=20270301&beat={beat}")
  wait_for_check()
  for label in ["Play on", "Course 20270301", "Play today's"] { tab.click(label) }
  expect tab.address() == "/?course=20270301"
}
