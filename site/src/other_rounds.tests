import json
import test_tabs { BoundingBox, BrowserTab, css, in_row, wait }
import ./opening { Screen, open_course, open_page, storage_with, store_all }
import ./player { reading, rows, start_over, tap }
import ./rules/replay { Replay }
import ./rules/samples { pressed_at, two_rounds }
import ./rules/shelf { Shelf }

with test_tabs

const heading = "Your other rounds"
const row_of_day = "Course 20270107 · Hole 1 · 2 strokes"
const row_of_42 = "Course 42 · Hole 1 · 1 stroke"
const row_of_2 = "Course 2 · Hole 3 · 9 strokes"

// Course 7 had a stroke, and was started over.
fn five_rounds() -> Shelf {
  var saved = Shelf()
  saved[1] = pressed_at(62)
  saved[2] = [
    Replay { presses: [156, 446, 947], ticks: 1256 },
    Replay { presses: [42, 348, 922, 1270], ticks: 1603 },
    Replay { presses: [177, 533], ticks: 533 },
  ]
  saved[7] = [Replay { presses: [], ticks: 0 }]
  saved[42] = pressed_at(192)
  saved[20270107] = [Replay { presses: [60, 120], ticks: 120 }]
  saved
}

fn year_of_rounds() -> Shelf {
  Map.of(List.filled_by(365, day => 1001 + day), n => (n, pressed_at(62)))
}

fn stored_rounds(tab: BrowserTab) -> Shelf {
  var found = Shelf()
  for key in tab.stored_keys(:local) {
    seed = key.strip_prefix("round/")?.to_int() else continue
    found[seed] = json.decode<List<Replay>>(tab.stored(:local, key) else panic("{key} has gone"))
  }

  found
}

// Opens the Courses sheet on course 1, with these rounds saved.
fn open_list(
  saved: Shelf = five_rounds(),
  screen: Screen = :laptop,
  is_touched: Bool = false,
) -> BrowserTab {
  tab = open_page("/?course=1", stored: storage_with(saved), screen: screen, is_touched: is_touched)
  tab.click("Course 1")
  tab
}

fn scores(tab: BrowserTab) -> List<Text> {
  ["Hole", "Strokes", "Round"].map(it => reading(tab, it))
}

test "the other rounds that have a stroke are listed, and looking at them changes none" {
  set_time_limit(120s)
  tab = open_list()
  expect tab.is_visible(heading) and rows(tab) == [row_of_day, row_of_42, row_of_2]
  wait(2s)
  tab.click("Close")
  expect stored_rounds(tab) == five_rounds()
}

test "with no other round, there's no list and no heading" {
  set_time_limit(120s)
  var saved = five_rounds()
  kept = each<List<Int>>([], [1], [1, 7])
  saved.retain((seed, _) => kept.has(seed))
  tab = open_list(saved: saved)
  expect tab.is_visible("New course") and not tab.is_visible(heading)
  expect tab.count(css("dialog ul")) == 0
}

test "a double click on a row goes to its course once, and takes no stroke there" {
  set_time_limit(120s)
  tab = open_list()
  tab.double_click(row_of_2)
  expect tab.address() == "/?course=2" and tab.count(css("dialog")) == 0
  expect scores(tab) == ["3/6", "2", "−1"]
  tab.click("Course 2")
  expect rows(tab) == [row_of_day, row_of_42, "Course 1 · Hole 1 · 1 stroke"]
  tab.back()
  expect tab.address() == "/?course=1" and scores(tab) == ["1/6", "1", "E"]
}

test "a row can be chosen by either key that presses a button, which is no stroke" {
  set_time_limit(120s)
  tab = open_list()
  tab.press_in(row_of_42, each("enter", "space"))
  expect tab.address() == "/?course=42" and scores(tab) == ["1/6", "1", "E"]
}

test "the list keeps up with another tab" {
  set_time_limit(120s)
  tab = open_list(saved: Shelf())
  other = open_course(42)
  tap(other)
  expect rows(tab) == [row_of_42]
  start_over(other)
  expect tab.is_visible("New course") and not tab.is_visible(heading)
}

fn is_on_screen(tab: BrowserTab, target: Str, screen: Screen) -> Bool {
  box = tab.bounding_box(target)
  box.x >= 0.0
    and box.x + box.width <= F64(screen.width)
    and box.y >= 0.0
    and box.y + box.height <= F64(screen.height)
}

test "a year of rounds fits a phone, and scrolls without moving the sheet's other controls" {
  set_time_limit(3m)
  (screen, is_touched) =
    each((Screen.small_phone, false), (Screen.small_phone, true), (Screen.sideways, false))
  tab = open_list(saved: year_of_rounds(), screen: screen, is_touched: is_touched)
  (first, last) = ("Course 1365 · Hole 1 · 1 stroke", "Course 1001 · Hole 1 · 1 stroke")
  expect rows(tab).size == 365 and rows(tab)[0] == first
  for part in ["html", "dialog", "dialog ul"] { expect not tab.overflows_horizontally(css(part)) }

  for (row, distance) in [(first, 0.0), (last, 100_000.0)] {
    tab.scroll_by(css("dialog ul"), 0.0, distance)
    for target in [row, "New course", "Course number", "Close"] {
      expect is_on_screen(tab, target, screen)
    }
  }

  tab.click(last)
  expect tab.address() == "/?course=1001" and reading(tab, "Strokes") == "1"
}

fn remove_button(row: Str) -> Text { in_row(row, "Remove") }
fn question(seed: Int) -> Text { "Erase your round on course {seed}?" }

fn remove(tab: BrowserTab, row: Str) {
  for target in [remove_button(row), "Erase it"] { tab.click(target) }
}

// The five rounds as they're stored, once these have been removed.
fn stored_without(seeds: [Int]) -> Shelf {
  var saved = five_rounds()
  for seed in seeds { saved[seed] = [Replay { presses: [], ticks: 0 }] }
  saved
}

test "Remove asks first, and a yes erases just that round and leaves the sheet open" {
  set_time_limit(120s)
  tab = open_list()
  tab.press_in(remove_button(row_of_2), "enter")
  expect tab.is_visible(question(2)) and tab.is_focused("Cancel")
  tab.press("enter")
  expect rows(tab) == [row_of_day, row_of_42, row_of_2] and not tab.is_visible(question(2))
  expect stored_rounds(tab) == stored_without([])

  for key in ["enter", "tab", "enter"] { tab.press(key) }
  expect rows(tab) == [row_of_day, row_of_42] and tab.count(css("dialog")) == 1
  expect stored_rounds(tab) == stored_without([2])
  tab.reload()
  tab.click("Course 1")
  expect rows(tab) == [row_of_day, row_of_42] and reading(tab, "Strokes") == "1"
  tab.visit("/?course=2")
  expect scores(tab) == ["1/6", "0", "E"]
}

test "the question goes away if its round changes, and a tab on a removed round starts afresh" {
  set_time_limit(120s)
  (first, second) = (open_list(), open_course(42))
  first.click(remove_button(row_of_42))
  expect first.is_visible(question(42))
  tap(second)
  longer = "Course 42 · Hole 1 · 2 strokes"
  expect not first.is_visible(question(42)) and rows(first) == [row_of_day, longer, row_of_2]

  remove(first, longer)
  expect rows(first) == [row_of_day, row_of_2] and reading(second, "Strokes") == "0"
  tap(second)
  expect rows(first) == [row_of_day, row_of_42, row_of_2] and first.count(css("dialog")) == 1
}

test "a yes erases no change that the tab had missed, whether to that round or another" {
  set_time_limit(120s)
  seed = each(42, 2)
  tab = open_list()
  tab.click(remove_button(row_of_42))
  var newer = five_rounds()
  newer[seed] = pressed_at(500)
  store_all(tab, storage_with(newer), is_heard: false)
  tab.click("Erase it")
  if seed != 42 { newer[42] = [Replay { presses: [], ticks: 0 }] }
  expect stored_rounds(tab) == newer
  expect rows(tab).has(row_of_42) == (seed == 42)
}

test "a frozen tab can't bring back a round that was removed" {
  set_time_limit(120s)
  tab = open_list()
  tab.click(row_of_42)
  store_all(tab, storage_with(stored_without([42])), is_heard: false)
  tab.press("space")
  expect reading(tab, "Strokes") == "0" and stored_rounds(tab) == stored_without([42])
}

test "the question stands through a stroke on a third course, but goes when the sheet does" {
  set_time_limit(120s)
  tab = open_list()
  tab.click(remove_button(row_of_2))
  tap(open_course(42))
  expect tab.is_visible(question(2))
  tap(open_course(1))
  expect tab.count(css("dialog")) == 0
  tab.click("Course 1")
  expect tab.count(css("dialog")) == 1 and rows(tab).has(row_of_2)
}

test "Back takes the question away, even to the course that it's about" {
  set_time_limit(120s)
  tab = open_list()
  for target in [row_of_42, "Course 42", remove_button("Course 1 · Hole 1 · 1 stroke")] {
    tab.click(target)
  }

  expect tab.is_visible(question(1))
  tab.back()
  expect tab.count(css("dialog")) == 0 and stored_rounds(tab) == stored_without([])
}

test "a double click on Remove erases nothing, and one on Erase it erases just that round" {
  set_time_limit(120s)
  screen = each(Screen.laptop, Screen.small_phone)
  tab = open_list(screen: screen)
  tab.double_click(remove_button(row_of_day))
  expect tab.is_visible(question(20270107)) and tab.is_focused("Cancel")
  expect stored_rounds(tab) == stored_without([])
  tab.double_click("Erase it")
  expect rows(tab) == [row_of_42, row_of_2] and tab.count(css("dialog")) == 1
  expect tab.address() == "/?course=1" and reading(tab, "Strokes") == "1"
  expect stored_rounds(tab) == stored_without([20270107])
}

type Pointer = mouse | finger

// Double-clicks or double-taps this point of the window, where the target is to begin with.
fn press_twice(tab: BrowserTab, pointer: Pointer, target: Str, x: F64, y: F64) {
  if pointer == :mouse {
    box = tab.bounding_box(target)
    tab.point_at(target, x - box.x, y - box.y)
    tab.double_click(target)
    return
  }

  // A finger doesn't come down on quite the same spot twice.
  for slip in [0.0, 1.5] {
    front = [css("dialog.confirm"), css("dialog"), css("main")].first_where(
      it => tab.count(it) == 1
    ) else panic("the page is blank")
    box = tab.bounding_box(front)
    tab.finger_down(front, x + slip - box.x, y - box.y)
    tab.finger_up()
    wait(200ms)
  }
}

// The middle of a place where one of these boxes overlaps the other box.
fn shared_point(boxes: [BoundingBox], other: BoundingBox) -> (F64, F64) {
  for box in boxes {
    (left, right) = (max(box.x, other.x), min(box.x + box.width, other.x + other.width))
    (top, bottom) = (max(box.y, other.y), min(box.y + box.height, other.y + other.height))
    if right - left > 4.0 and bottom - top > 4.0 {
      return ((left + right) / 2.0, (top + bottom) / 2.0)
    }
  }

  panic("none of them overlaps it")
}

test "where Erase it lies right over a Remove, neither takes the other's second click or touch" {
  set_time_limit(3m)
  pointer = each(Pointer.all)
  tab = open_list(saved: year_of_rounds(), screen: :phone)
  tab.press_in(css("#remove-1365"), "enter")
  (x, y) = shared_point(tab.bounding_boxes(css("li .ghost")), tab.bounding_box("Erase it"))
  tab.press("escape")

  press_twice(tab, pointer, css("dialog ul"), x, y)
  expect stored_rounds(tab) == year_of_rounds()

  // A second touch presses nothing, but the browser still gives the focus to what it lands on.
  expect tab.is_focused(if pointer == :mouse { "Cancel" } else { "Erase it" })
  wait(1s)
  press_twice(tab, pointer, "Erase it", x, y)
  expect rows(tab).size == 364 and tab.count(css("dialog")) == 1
}

test "a second click or touch on a row doesn't press the button that was under the sheet" {
  set_time_limit(3m)
  pointer = each(Pointer.all)
  tab = open_list(saved: year_of_rounds(), screen: :phone)
  (x, y) = shared_point(
    tab.bounding_boxes(css(".round")),
    tab.bounding_box(css("[aria-label='Restart the hole']")),
  )
  press_twice(tab, pointer, css("dialog ul"), x, y)
  expect tab.address() != "/?course=1" and tab.count(css("dialog")) == 0
  expect reading(tab, "Strokes") == "1"
}

test "a double click on Erase it presses nothing on the sheet that's left when the list goes" {
  set_time_limit(120s)
  var saved = Shelf()
  saved[42] = pressed_at(192)
  tab = open_list(saved: saved)
  tab.click("Remove")
  tab.double_click("Erase it")
  expect tab.is_visible("New course") and not tab.is_visible(heading)
  expect tab.address() == "/?course=1" and tab.count(css("dialog")) == 1
}

test "a click anywhere does nothing for half a second after Erase it, but not after Cancel" {
  set_time_limit(120s)
  (answer, pause, dialogs) =
    each(("Erase it", 400ms, 1), ("Erase it", 600ms, 0), ("Cancel", 100ms, 0))
  tab = open_list(saved: two_rounds())
  tab.click(css("#remove-2"))
  wait(1s)
  tab.click(answer)
  wait(pause)
  tab.click("Close")
  expect tab.count(css("dialog")) == dialogs and reading(tab, "Strokes") == "0"
}

test "once a row is removed, the keyboard is on the next, or else the one before" {
  set_time_limit(120s)
  tab = open_list()
  for (row, next) in [(row_of_42, row_of_2), (row_of_2, row_of_day)] {
    tab.press_in(remove_button(row), "space")

    // The second Enter is one too many, and presses nothing.
    for key in ["tab", "enter", "enter", "tab"] { tab.press(key) }
    expect not rows(tab).has(row) and tab.is_focused(next)
  }

  for key in ["tab", "enter", "tab", "enter", "enter", "tab"] { tab.press(key) }
  expect not tab.is_visible(heading) and tab.is_focused("Course number")
  tab.press("escape")
  expect tab.count(css("dialog")) == 0 and reading(tab, "Strokes") == "1"
}

test "if another tab takes away the row that has the focus, Space is still no stroke" {
  set_time_limit(120s)
  (is_asking, gone) = (each(false, true), each<List<Int>>([42], [2, 42, 20270107]))
  tab = open_list()
  tab.focus(remove_button(row_of_42))
  if is_asking { tab.press("enter") }
  store_all(tab, storage_with(stored_without(gone)))
  tab.press("space")
  expect tab.count(css("dialog")) == 1 and stored_rounds(tab) == stored_without(gone)
  tab.press("escape")
  expect tab.count(css("dialog")) == 0 and reading(tab, "Strokes") == "1"
}
