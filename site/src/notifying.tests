import test_tabs { BoundingBox, BrowserTab, css, open_blank_tab, wait }
import ./looking { Screen }
import ./player { reading }

with test_tabs

const copied = "The link to this course is copied."
const bad_course = "The address has a bad course number, so this is today's course."
const damaged = "This challenge's link is damaged, so the course opens without it."
const unsaved = "Your changes couldn't be saved on this device."

// A laptop has a mouse, and the others have touch.
fn open_on(screen: Screen, address: Str) -> BrowserTab {
  tab = open_blank_tab()
  tab.set_frame_rate(4)
  tab.resize(screen.width, screen.height)
  if screen != :laptop { tab.add_touch_screen() }
  tab.visit(address)
  tab
}

fn press(tab: BrowserTab, screen: Screen, target: Str) {
  if screen == :laptop { tab.click(target) } else { tab.tap(target) }
}

// The words of each notice that's showing, with the newest first.
fn notices(tab: BrowserTab) -> List<Text> { tab.texts(css(".toast > span")) }

test "Stroke can be pressed just after a link has been copied" {
  set_time_limit(120s)
  screen = each(Screen.laptop, Screen.phone)
  tab = open_on(screen, "/?course=1")
  for label in ["Course 1", "Copy link"] { press(tab, screen, label) }
  wait(700ms)
  press(tab, screen, "Close")
  wait(1s)
  press(tab, screen, "Stroke")
  expect reading(tab, "Strokes") == "1" and notices(tab) == [copied]
}

test "Stroke can be tapped all through the notice about a bad course number" {
  set_time_limit(120s)
  tab = open_on(:phone, "/?course=abc")
  for time in [500ms, 8s] {
    wait(time)
    tab.tap("Stroke")
  }

  expect reading(tab, "Strokes") == "2" and notices(tab) == [bad_course]
}

test "Stroke can be clicked during the notice about a damaged link" {
  set_time_limit(120s)
  tab = open_on(:laptop, "/?course=1&beat=62")
  wait(1s)
  tab.click("Stroke")
  expect reading(tab, "Strokes") == "1" and notices(tab) == [damaged]
}

test "with storage full, a double click on Stroke is two strokes and one notice" {
  set_time_limit(120s)
  tab = open_on(:laptop, "/?course=1")
  tab.set_storage_full(true)
  tab.double_click("Stroke")
  expect reading(tab, "Strokes") == "2" and notices(tab) == [unsaved]
}

test "with storage full, four taps on Stroke are four strokes" {
  set_time_limit(120s)
  tab = open_on(:phone, "/?course=1")
  tab.set_storage_full(true)
  for _ in 0..4 {
    tab.tap("Stroke")
    wait(1s)
  }

  expect reading(tab, "Strokes") == "4" and notices(tab) == [unsaved]
}
