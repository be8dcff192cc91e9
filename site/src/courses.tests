import test_tabs { BrowserTab, css, open_tab, role, wait }
import ./player { open_course, open_saved, played_by_caddie, reading, tap }

with test_tabs

fn shows_course(tab: BrowserTab, seed: Seed) -> Bool {
  rocks = course.lay_out(seed, 1).rocks
  tab.name_of(css(".stage")) == "The hole, from {rocks[0].name} to {rocks[1].name}"
    and tab.is_visible(role(:button, "Course {seed}"))
}

test "an address that names no course gives today's, and its link names that" {
  set_time_limit(120s)
  tab = open_tab(each("/", "/?course=0", "/?course=moon#top"))
  expect shows_course(tab, 20270301)
  tab.click("Course 20270301")
  tab.click("Copy link")
  link = tab.copied() else panic("nothing was copied")
  expect link.starts_with("http") and link.ends_with("/?course=20270301")
}

test "each course keeps its own round, and Back returns to the last one" {
  tab = open_course()
  tap(tab)
  tab.click("Course 1")
  tab.type("Course number", "100000000")
  expect tab.is_disabled("Play it")
  tab.type("Course number", "42")
  tab.press("enter")
  expect shows_course(tab, 42) and tab.address() == "/?course=42"
  expect reading(tab, "Strokes") == "0" and not tab.is_visible(role(:dialog))
  tab.back()
  expect shows_course(tab, 1) and reading(tab, "Strokes") == "1"
}

test "the buttons go to a new course, and to today's" {
  tab = open_course()
  tab.click("Course 1")
  tab.click("New course")
  expect tab.address() != "/?course=1"
  tab.click(css(".course"))
  tab.click("Play today's")
  expect shows_course(tab, 20270301)
}

test "the ball waits while a sheet is open, and keys don't reach it" {
  tab = open_course()
  for _ in 0..3 { tap(tab) }
  tab.click("Course 1")
  tab.press_in("Course number", "space")
  tab.press_in("Copy link", "r")
  wait(8s)
  tab.click("Close")
  expect reading(tab, "Strokes") == "3" and reading(tab, "Speed") == "132 m/s"
}

test "a round is erased only if the player confirms it" {
  set_time_limit(120s)
  tab = open_saved(played_by_caddie(2))
  tab.click("Course 1")
  tab.click("Start this one over")
  (answer, hole) = each(("Cancel", "2/6"), ("Erase it", "1/6"))
  tab.click(answer)
  tab.reload()
  expect reading(tab, "Hole") == hole
}

test "a page that was left open overnight offers the new day's course" {
  tab = open_tab("/")
  tab.hide()
  wait(24h)
  tab.show()
  tab.click("Course 20270301")
  expect not tab.is_disabled("Play today's")
  tab.click("Play today's")
  expect shows_course(tab, 20270302)
}
