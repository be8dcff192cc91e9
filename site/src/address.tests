import test_tabs { BrowserTab, css, open_tab, wait }
import ./opening { saved_text }
import ./player { reading, tap }
import ./rules/play { Play }
import ./rules/samples { finished_holes }

with test_tabs

fn sleep_a_day(tab: BrowserTab) {
  tab.hide()
  wait(24h)
  tab.show()
}

fn course_in(tab: BrowserTab) -> Text { tab.name_of(css(".course")) }

test "reloads after midnight stay on the round in play, and a new tab has today's course" {
  set_time_limit(120s)
  tab = open_tab("/")
  tap(tab)
  sleep_a_day(tab)
  for _ in 0..2 {
    tab.reload()
    expect course_in(tab) == "Course 20270301" and reading(tab, "Strokes") == "1"
    tab.click("Course 20270301")
    expect tab.is_enabled("Play today's") and tab.address() == "/"
  }

  expect course_in(open_tab("/")) == "Course 20270302"
}

// Saves a round of 1 March that has so many holes finished, and perhaps has begun the next.
fn save_round(tab: BrowserTab, finished: Int, strokes_on_next: Int?) {
  var plays = finished_holes(finished, seed: 20270301)
  if strokes_on_next is some(strokes) {
    var play = Play(course.lay_out(20270301, finished + 1))
    for _ in 0..strokes { play.press() }
    plays.push(play)
  }

  tab.store(:local, "round/20270301", saved_text(plays))
}

table Progress  | finished: Int | strokes_on_next: Int? | reloads_as: Int {
  unplayed      | 0             | 0                     | 20270302
  under_way     | 0             | 1                     | 20270301
  first_holed   | 1             | none                  | 20270301
  on_second_tee | 1             | 0                     | 20270301
  on_last_hole  | 5             | 1                     | 20270301
  over          | 6             | none                  | 20270302
}

test "at any point in a round, a reload stays just if it's in play, and a bookmark never does" {
  set_time_limit(5m)
  progress = each(Progress.all)
  tab = open_tab("/")
  save_round(tab, progress.finished, progress.strokes_on_next)
  sleep_a_day(tab)
  tab.reload()
  expect course_in(tab) == "Course {progress.reloads_as}" and tab.address() == "/"
  tab.visit("/")
  expect course_in(tab) == "Course 20270302"
}

test "a tab that has moved on to a new day's course isn't taken back to the old one" {
  set_time_limit(120s)
  tab = open_tab("/")
  sleep_a_day(tab)
  tab.reload()
  save_round(tab, 0, 1)
  tab.reload()
  expect course_in(tab) == "Course 20270302"
}

test "a course in the address comes first, and Back from it finds the round in play" {
  set_time_limit(120s)
  tab = open_tab("/")
  tap(tab)
  sleep_a_day(tab)
  for label in ["Course 20270301", "Play today's"] { tab.click(label) }
  tab.reload()
  expect course_in(tab) == "Course 20270302"
  tab.back()
  expect course_in(tab) == "Course 20270301" and reading(tab, "Strokes") == "1"
}

test "Back from a link to another course finds the round in play, and so does a reload then" {
  set_time_limit(120s)
  tab = open_tab("/")
  tap(tab)
  sleep_a_day(tab)
  tab.visit("/?course=2")
  tab.back()
  expect course_in(tab) == "Course 20270301"
  tab.reload()
  expect course_in(tab) == "Course 20270301" and reading(tab, "Strokes") == "1"
}

test "a bad course number opens today's course and says why, and no number at all says nothing" {
  set_time_limit(120s)
  query = each("", "?course=abc", "?course=", "?course=100000000")
  tab = open_tab("/{query}")
  expect course_in(tab) == "Course 20270301"
  expect tab.is_visible("The address has a bad course number, so this is today's course.")
    == (query != "")
}

test "if a bad course number stays on an earlier day's round, it says so once the tab is shown" {
  set_time_limit(120s)
  tab = open_tab("/?course=abc")
  tap(tab)
  sleep_a_day(tab)
  tab.hide()
  tab.reload()
  wait(1m)
  tab.show()
  wait(100ms)
  expect course_in(tab) == "Course 20270301"
  expect tab.has_text(css(".toast"), "so this is the round that you were on.")
}
