import test_tabs { BoundingBox, BrowserTab, css, role, wait }
import ./opening { Screen, open_page, saved_text, wait_for_check, with_saved }
import ./player { notices, reading, start_over_buttons, strokes, unsaved }
import ./rules/samples { played_as, round_a }

with test_tabs

const copied = "The link to this course is copied."
const bad_course = "The address has a bad course number, so this is today's course."
const damaged = "This challenge's link is damaged, so the course opens without it."

// A laptop has a mouse, and the others have touch.
fn open_on(screen: Screen, address: Str) -> BrowserTab {
  open_page(address, screen: screen, is_touched: screen != :laptop, frame_rate: 4)
}

fn press(tab: BrowserTab, screen: Screen, target: Str) {
  if screen == :laptop { tab.click(target) } else { tab.tap(target) }
}

test "Stroke can be pressed just after a link has been copied" {
  set_time_limit(120s)
  screen = each(Screen.laptop, Screen.phone)
  tab = open_on(screen, "/?course=1")
  for label in ["Course 1", "Copy link"] { press(tab, screen, label) }
  wait(700ms)
  press(tab, screen, "Close")
  wait(1s)
  press(tab, screen, "Stroke")
  expect reading(tab, "Strokes") == "1" and notices(tab) == [copied]
}

test "Stroke can be tapped all through the notice about a bad course number" {
  set_time_limit(120s)
  tab = open_on(:phone, "/?course=abc")
  for time in [500ms, 8s] {
    wait(time)
    tab.tap("Stroke")
  }

  expect reading(tab, "Strokes") == "2" and notices(tab) == [bad_course]
}

test "Stroke can be clicked during the notice about a damaged link" {
  set_time_limit(120s)
  tab = open_on(:laptop, "/?course=1&beat=62")
  wait(1s)
  tab.click("Stroke")
  expect reading(tab, "Strokes") == "1" and notices(tab) == [damaged]
}

test "with storage full, a double click on Stroke is two strokes and one notice" {
  set_time_limit(120s)
  tab = open_on(:laptop, "/?course=1")
  tab.set_storage_full(true)
  tab.double_click("Stroke")
  expect reading(tab, "Strokes") == "2" and notices(tab) == [unsaved]
}

test "with storage full, four taps on Stroke are four strokes" {
  set_time_limit(120s)
  tab = open_on(:phone, "/?course=1")
  tab.set_storage_full(true)
  for _ in 0..4 {
    tab.tap("Stroke")
    wait(1s)
  }

  expect reading(tab, "Strokes") == "4" and notices(tab) == [unsaved]
}

// Brings up four notices at once, with one stroke, and leaves a sheet open.
fn pile_up(screen: Screen) -> BrowserTab {
  tab = open_on(screen, "/?course=abc&beat=62")
  tab.set_storage_full(true)
  for key in ["p", "space"] { tab.press(key) }
  for target in [css(".course"), "Copy link"] { tab.press_in(target, "enter") }
  wait(300ms)
  expect notices(tab) == [copied, unsaved, damaged, bad_course]
  tab
}

fn holds(box: BoundingBox, x: F64, y: F64) -> Bool {
  box.x <= x <= box.x + box.width and box.y <= y <= box.y + box.height
}

// The test fails if something other than the target gets the press.
fn press_at(tab: BrowserTab, screen: Screen, target: Str, x: F64, y: F64) {
  box = tab.bounding_box(target)
  if screen == :laptop {
    tab.point_at(target, x - box.x, y - box.y)
    tab.pointer_down()
    tab.pointer_up()
  } else {
    tab.finger_down(target, x - box.x, y - box.y)
    tab.finger_up()
  }
}

// The start, the middle and the end of each notice's words.
fn points_on_notices(tab: BrowserTab) -> List<(F64, F64)> {
  tab.bounding_boxes(css(".toast > span")).flat_map(
    box => [0.02, 0.5, 0.9].map(part => (box.x + part * box.width, box.y + box.height / 2.0))
  )
}

fn expect_clear_of_buttons(tab: BrowserTab, screen: Screen) {
  window = BoundingBox { x: 0.0, y: 0.0, width: F64(screen.width), height: F64(screen.height) }
  buttons = tab.bounding_boxes(css(".game > :is(header, footer) button"))
  for box in tab.bounding_boxes(css(".toast")) {
    expect holds(window, box.x, box.y) and holds(window, box.x + box.width, box.y + box.height)
    expect not buttons.any(button => button.overlaps(box))
  }
}

test "a notice covers no button and doesn't move the hole, and closing it is no stroke" {
  set_time_limit(5m)
  screen = Screen.all[each(0..Screen.all.size)]
  tab = open_on(screen, "/?course=1")
  hole = tab.bounding_box(css(".stage"))
  tab.set_storage_full(true)
  press(tab, screen, "Stroke")
  wait(1s)
  expect notices(tab) == [unsaved] and tab.bounding_box(css(".stage")) == hole
  expect_clear_of_buttons(tab, screen)

  press(tab, screen, "Dismiss")
  expect notices(tab).is_empty() and strokes(tab) == 1 and tab.bounding_box(css(".stage")) == hole
}

test "a pile of notices covers no button, and each press on the hole under it is one stroke" {
  set_time_limit(5m)
  screen = Screen.all[each(0..Screen.all.size)]
  tab = pile_up(screen)
  expect_clear_of_buttons(tab, screen)
  tab.press("escape")
  expect_clear_of_buttons(tab, screen)

  hole = tab.bounding_box(css(".stage"))
  over_hole = points_on_notices(tab).filter(((x, y)) => holds(hole, x, y))
  expect not over_hole.is_empty()
  for index, (x, y) in over_hole {
    press_at(tab, screen, css(".stage"), x, y)
    expect strokes(tab) == 2 + index and notices(tab).size == 4
  }
}

test "while a sheet or a question is open, a press on a notice presses nothing under it" {
  set_time_limit(5m)
  screen = each(Screen.laptop, Screen.small_phone, Screen.sideways)
  tab = pile_up(screen)
  for label in ["Copy link", "Start this one over"] {
    tab.press_in(label, "enter")
    before = tab.screen()
    for (x, y) in points_on_notices(tab) { press_at(tab, screen, css(".toasts"), x, y) }
    expect tab.screen() == before
  }

  expect tab.is_visible("Erase it")
}

test "a double press on a notice's close button presses nothing that's under it" {
  set_time_limit(5m)
  screen = each(Screen.laptop, Screen.small_phone)
  tab = pile_up(screen)
  for (front, dialogs) in [("dialog", 1), ("main", 0)] {
    close = tab.bounding_boxes(css(".toast-dismiss"))[0]
    (x, y) = (close.x + close.width / 2.0, close.y + close.height / 2.0)
    for _ in 0..2 { press_at(tab, screen, css(front), x, y) }
    expect notices(tab).size == 2 + dialogs
    expect strokes(tab) == 1 and tab.count(css("dialog")) == dialogs
    tab.press("escape")
  }
}

test "a touch on the hole doesn't close the notice that it brings up under the finger" {
  set_time_limit(120s)
  tab = open_on(:laptop, "/?course=1")
  tab.set_storage_full(true)
  tab.press("space")
  wait(1s)
  (hole, close) = (tab.bounding_box(css(".stage")), tab.bounding_box("Dismiss"))
  wait(5s)
  tab.finger_down(css(".stage"), close.x + 10.0 - hole.x, close.y + 10.0 - hole.y)
  wait(100ms)
  tab.finger_up()
  expect notices(tab) == [unsaved] and strokes(tab) == 2
}

test "strokes that can't be saved for want of room for a best bring just one notice" {
  set_time_limit(5m)
  plays = played_as(round_a)
  tab = open_on(:phone, "/?course=1")
  tab.set_storage_full(true)
  _ = with_saved(tab, plays)
  for target in start_over_buttons { tab.tap(target) }
  for _ in 0..3 {
    tab.press("space")
    wait(700ms)
  }

  expect strokes(tab) == 3
  expect notices(tab)
    == ["This browser wouldn't store your best round, so further play can't be saved."]
  expect tab.stored(:local, "round/1") == saved_text(plays)
}

test "a notice goes on time, even if the mouse rests on it" {
  set_time_limit(120s)
  tab = open_on(:laptop, "/?course=1")
  tab.set_storage_full(true)
  tab.press("space")
  if each(false, true) { tab.press("?") }
  wait(1s)
  tab.hover("Dismiss")
  wait(3900ms)
  expect notices(tab) == [unsaved]
  wait(200ms)
  expect notices(tab).is_empty()
}

// The player brings up the same notice again after each pause, and may have closed it first.
test "however often a notice comes, there's one of it until its time after the latest" {
  set_time_limit(5m)
  (text, time) = each((copied, 5s), (damaged, 10s))
  tab = open_on(:laptop, "/?course=1&beat=62")
  wait(11s)
  for label in ["Course 1", "Play today's", "Scorecard"] { tab.press_in(label, "enter") }
  for (pause, is_closed) in [(0s, false), (0s, false), (4900ms, false), (1s, true), (1s, false)] {
    wait(pause)
    if is_closed { tab.click("Dismiss") }
    if text == copied {
      tab.press_in("Copy link", "enter")
    } else {
      tab.back()
      wait_for_check()
      tab.forward()
    }

    expect notices(tab) == [text]
  }

  wait(time - 100ms)
  expect notices(tab) == [text]
  wait(200ms)
  expect notices(tab).is_empty()
}

test "once it's closed, the notice about an unsaved round stays away for its five seconds" {
  set_time_limit(120s)
  tab = open_on(:laptop, "/?course=1")
  tab.set_storage_full(true)
  tab.press("space")
  wait(1s)
  tab.click("Dismiss")
  wait(1s)
  tab.press("space")
  expect notices(tab).is_empty()
  wait(4s)
  tab.press("space")
  expect notices(tab) == [unsaved] and strokes(tab) == 3
}

test "a touch on a notice that goes meanwhile presses nothing on the sheet under it" {
  set_time_limit(120s)
  tab = open_on(:sideways, "/?course=1")
  for target in ["Course 1", "Copy link"] { tab.tap(target) }
  wait(4950ms)
  (notice, button) = (tab.bounding_box(css(".toast")), tab.bounding_box("New course"))
  (x, y) = (button.x + button.width / 2.0, max(notice.y, button.y) + 5.0)
  expect holds(notice, x, y) and holds(button, x, y)
  tab.finger_down(css(".toast"), x - notice.x, y - notice.y)
  wait(100ms)
  tab.finger_up()
  expect notices(tab).is_empty() and tab.texts(css("dialog h2")) == ["Course 1"]
}

test "if the choice of sound can't be saved, the notice is like any other" {
  set_time_limit(120s)
  tab = open_on(:phone, "/?course=1")
  tab.set_storage_full(true)
  for label in ["Turn sound off", "Stroke"] { tab.tap(label) }
  expect strokes(tab) == 1 and tab.screen().split_text(unsaved).list().size == 2
  expect tab.is_visible("Turn sound on")

  // It comes for the sound alone, and not once there's room.
  for is_full in [true, false] {
    wait(5100ms)
    expect notices(tab).is_empty()
    tab.set_storage_full(is_full)
    tab.press("m")
    expect notices(tab).has(unsaved) == is_full
  }
}

// Stet's own notices have the role alert. They lie at the foot of the window, and don't time out.
test "with storage full, no button of the main screen brings up one of Stet's own notices" {
  set_time_limit(5m)
  tab = open_on(:laptop, "/?course=1")
  tab.set_storage_full(true)
  for _ in 0..tab.count(css("button")) {
    for key in ["tab", "enter"] { tab.press(key) }
    expect tab.texts(role(:alert)).is_empty()
    tab.press("escape")
  }

  // Stroke is the last of them.
  expect strokes(tab) == 1 and notices(tab) == [unsaved]
}
