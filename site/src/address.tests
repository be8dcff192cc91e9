import test_tabs { BrowserTab, css, open_tab, wait }
import ./player { reading, tap }

with test_tabs

fn sleep_a_day(tab: BrowserTab) {
  tab.hide()
  wait(24h)
  tab.show()
}

fn course_in(tab: BrowserTab) -> Text { tab.name_of(css(".course")) }

test "reloads after midnight stay on the round in play, and a new tab has today's course" {
  set_time_limit(120s)
  tab = open_tab("/")
  tap(tab)
  sleep_a_day(tab)
  for _ in 0..2 {
    tab.reload()
    expect course_in(tab) == "Course 20270301" and reading(tab, "Strokes") == "1"
    tab.click("Course 20270301")
    expect tab.is_enabled("Play today's") and tab.address() == "/"
  }

  expect course_in(open_tab("/")) == "Course 20270302"
}
