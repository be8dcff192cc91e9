import test_tabs { BrowserTab, css, open_blank_tab, open_tab, role, wait }
import ./opening { open_course, open_saved }
import ./player { ask_to_start_over, reading, tap }
import ./rules/samples { finished_holes }

with test_tabs

fn shows_course(tab: BrowserTab, seed: Seed) -> Bool {
  rocks = course.lay_out(seed, 1).rocks
  tab.name_of(css(".stage")) == "The hole, from {rocks[0].name} to {rocks[1].name}"
    and tab.is_visible(role(:button, "Course {seed}"))
}

test "an address that names no course gives today's, and its link names that" {
  set_time_limit(120s)
  tab = open_tab(each("/", "/?course=0", "/?course=moon#top"))
  expect shows_course(tab, 20270301)
  tab.click("Course 20270301")
  tab.click("Copy link")
  link = tab.copied() else panic("nothing was copied")
  expect link.starts_with("http") and link.ends_with("/?course=20270301")
}

test "each course keeps its own round, and Back returns to the last one" {
  tab = open_course()
  tap(tab)
  tab.click("Course 1")
  tab.type("Course number", "100000000")
  expect tab.is_disabled("Play it")
  tab.type("Course number", "42")
  tab.press("enter")
  expect shows_course(tab, 42) and tab.address() == "/?course=42"
  expect reading(tab, "Strokes") == "0" and not tab.is_visible(role(:dialog))
  tab.back()
  expect shows_course(tab, 1) and reading(tab, "Strokes") == "1"
}

test "the buttons go to a new course, and to today's" {
  tab = open_course()
  tab.click("Course 1")
  tab.click("New course")
  expect tab.address() != "/?course=1"
  tab.click(css(".course"))
  tab.click("Play today's")
  expect shows_course(tab, 20270301)
}

test "the ball waits while a sheet is open, and keys don't reach it" {
  tab = open_course()
  for _ in 0..3 { tap(tab) }
  tab.click("Course 1")
  tab.press_in("Course number", "space")
  tab.press_in("Copy link", "r")
  wait(8s)
  tab.click("Close")
  expect reading(tab, "Strokes") == "3" and reading(tab, "Speed") == "132 m/s"
}

test "a round is erased only if the player confirms it" {
  set_time_limit(120s)
  tab = open_saved(finished_holes(2))
  ask_to_start_over(tab)
  (answer, hole) = each(("Cancel", "2/6"), ("Erase it", "1/6"))
  tab.click(answer)
  tab.reload()
  expect reading(tab, "Hole") == hole
}

test "a page that was left open overnight offers the new day's course" {
  tab = open_tab("/")
  tab.hide()
  wait(24h)
  tab.show()
  tab.click("Course 20270301")
  expect not tab.is_disabled("Play today's")
  tab.click("Play today's")
  expect shows_course(tab, 20270302)
}

test "today's course goes by the player's own date, and a new day leaves their round in play" {
  set_time_limit(120s)

  // The clock starts at 09:00 UTC on the 1st, which is 18:00 in Tokyo.
  (away, today) = each((5h, 20270301), (7h, 20270302), (744h, 20270401))
  is_sheet_left_open = each(false, true)
  tab = open_blank_tab()
  tab.set_time_zone("Asia/Tokyo")
  tab.visit("/")
  tap(tab)
  if is_sheet_left_open { tab.click("Course 20270301") }
  tab.hide()
  wait(away)
  tab.show()
  wait(100ms)
  if not is_sheet_left_open { tab.click("Course 20270301") }

  is_same_day = today == 20270301
  heading = if is_same_day { "Today's course" } else { "You're playing" }
  expect tab.texts(css("hgroup > *")) == [heading, "Course 20270301"]
  expect reading(tab, "Strokes") == "1" and tab.is_disabled("Play today's") == is_same_day
  tab.click(if is_same_day { "Close" } else { "Play today's" })
  expect shows_course(tab, today)
}
