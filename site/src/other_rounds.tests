import json
import test_tabs { BrowserTab, css, open_blank_tab, role, wait }
import ./player { open_course, reading, tap }
import ./rules/replay { Replay }
import ./rules/shelf { Shelf }

with test_tabs

const heading = "Your other rounds"
const row_of_day = "Course 20270107 · Hole 1 · 2 strokes"
const row_of_42 = "Course 42 · Hole 1 · 1 stroke"
const row_of_2 = "Course 2 · Hole 3 · 9 strokes"

fn pressed_at(tick: Int) -> List<Replay> { [Replay { presses: [tick], ticks: tick }] }

// Course 7 had a stroke, and was started over.
fn five_rounds() -> Shelf {
  var saved = Shelf()
  saved[1] = pressed_at(62)
  saved[2] = [
    Replay { presses: [156, 446, 947], ticks: 1256 },
    Replay { presses: [42, 348, 922, 1270], ticks: 1603 },
    Replay { presses: [177, 533], ticks: 533 },
  ]
  saved[7] = [Replay { presses: [], ticks: 0 }]
  saved[42] = pressed_at(192)
  saved[20270107] = [Replay { presses: [60, 120], ticks: 120 }]
  saved
}

fn year_of_rounds() -> Shelf {
  Map.of(List.filled_by(365, day => 1001 + day), n => (n, pressed_at(62)))
}

// Opens the Courses sheet on course 1, with these rounds saved.
fn open_list(saved: Shelf = five_rounds(), width: Int = 1280, height: Int = 800) -> BrowserTab {
  tab = open_blank_tab()
  tab.set_frame_rate(10)
  tab.resize(width, height)
  if not saved.is_empty() { tab.store(:local, "rounds", json.encode(saved)) }
  tab.visit("/?course=1")
  tab.click("Course 1")
  tab
}

fn rows(tab: BrowserTab) -> List<Text> { tab.texts(css(".other-rounds .round")) }

fn scores(tab: BrowserTab) -> List<Text> {
  ["Hole", "Strokes", "Round"].map(it => reading(tab, it))
}

test "the other rounds that have a stroke are listed, and looking at them changes none" {
  set_time_limit(120s)
  tab = open_list()
  expect tab.is_visible(heading) and rows(tab) == [row_of_day, row_of_42, row_of_2]
  wait(2s)
  tab.click("Close")
  expect tab.stored(:local, "rounds") == json.encode(five_rounds())
}

test "with no other round, there's no list and no heading" {
  set_time_limit(120s)
  var saved = five_rounds()
  kept = each<List<Int>>([], [1], [1, 7])
  saved.retain((seed, _) => kept.has(seed))
  tab = open_list(saved: saved)
  expect tab.is_visible("New course") and not tab.is_visible(heading)
  expect tab.count(css("dialog ul")) == 0
}

test "a double click on a row goes to its course once, and takes no stroke there" {
  set_time_limit(120s)
  tab = open_list()
  tab.double_click(row_of_2)
  expect tab.address() == "/?course=2" and tab.count(css("dialog")) == 0
  expect scores(tab) == ["3/6", "2", "−1"]
  tab.click("Course 2")
  expect rows(tab) == [row_of_day, row_of_42, "Course 1 · Hole 1 · 1 stroke"]
  tab.back()
  expect tab.address() == "/?course=1" and scores(tab) == ["1/6", "1", "E"]
}

test "a row can be chosen by either key that presses a button, which is no stroke" {
  set_time_limit(120s)
  tab = open_list()
  tab.press_in(row_of_42, each("enter", "space"))
  expect tab.address() == "/?course=42" and scores(tab) == ["1/6", "1", "E"]
}

test "the list keeps up with another tab" {
  set_time_limit(120s)
  tab = open_list(saved: Shelf())
  other = open_course(42)
  tap(other)
  expect rows(tab) == [row_of_42]
  for label in ["Course 42", "Start this one over", "Erase it"] { other.click(label) }
  expect tab.is_visible("New course") and not tab.is_visible(heading)
}

fn is_on_screen(tab: BrowserTab, target: Str, width: Int, height: Int) -> Bool {
  box = tab.bounding_box(target)
  box.x >= 0.0
    and box.x + box.width <= F64(width)
    and box.y >= 0.0
    and box.y + box.height <= F64(height)
}

test "a year of rounds fits a phone, and scrolls without moving the sheet's other controls" {
  set_time_limit(3m)
  (width, height) = each((340, 640), (800, 380))
  tab = open_list(saved: year_of_rounds(), width: width, height: height)
  (first, last) = ("Course 1365 · Hole 1 · 1 stroke", "Course 1001 · Hole 1 · 1 stroke")
  expect rows(tab).size == 365 and rows(tab)[0] == first
  for part in ["html", "dialog", "dialog ul"] { expect not tab.overflows_horizontally(css(part)) }

  for (row, distance) in [(first, 0.0), (last, 100_000.0)] {
    tab.scroll_by(css("dialog ul"), 0.0, distance)
    for target in [row, "New course", "Course number", "Close"] {
      expect is_on_screen(tab, target, width, height)
    }
  }

  tab.click(last)
  expect tab.address() == "/?course=1001" and reading(tab, "Strokes") == "1"
}
