// Two windows save at the same moment, before either has heard of the other's save. Each is given a
// browser of its own, and then one gets what the other wrote, as it would a moment later.
//
// Each test starts from today's keys and from the old one. Every course's round is in the old key,
// so a save that wrote to it would undo the other window's.
import test_tabs { BrowserTab }
import ./opening { Keys, Stored, open_page, storage_with }
import ./player { Deed, look_up_rows, reading, remove_round }
import ./rules/replay { Replay }
import ./rules/samples { played_as, pressed_at, round_a }
import ./rules/shelf { Shelf }

with test_tabs

fn open_window(name: Str, seed: Int, stored: Stored) -> BrowserTab {
  open_page("/?course={seed}", stored: stored, browser: name)
}

fn storage_of(tab: BrowserTab) -> Map<Text, Text?> {
  Map.of(tab.stored_keys(:local), key => (key, tab.stored(:local, key)))
}

// Takes these steps in one window, and gives the other window whatever they wrote.
fn overtake(writer: BrowserTab, other: BrowserTab, steps: fn()) {
  before = storage_of(writer)
  steps()
  after = storage_of(writer)
  expect after != before
  for key in before.keys() + after.keys() {
    text = after.get(key) else none
    if text != (before.get(key) else none) { other.store(:local, key, text) }
  }
}

test "removing a long round doesn't erase a stroke that's taken meanwhile on another course" {
  set_time_limit(5m)
  is_finished = each(false, true)
  var saved = Shelf()
  saved[1] = played_as(round_a).map(replay.of_play)
  if not is_finished { saved[1][5] = Replay { presses: [147], ticks: 147 } }
  saved[42] = pressed_at(192)
  stored = storage_with(saved, keys: each(Keys.all))
  (first, second) = (open_window("first", 5, stored), open_window("second", 42, stored))

  second.press("space")
  overtake(first, second, () => remove_round(first, 1))
  expect reading(second, "Strokes") == "2"
  second.reload()
  expect reading(second, "Strokes") == "2" and look_up_rows(second).is_empty()
  expect second.stored(:local, "best/1") == (if is_finished { round_a } else { none })
}

test "two first strokes at the same moment, on different courses, are both kept" {
  set_time_limit(120s)
  stored = storage_with(Shelf(), keys: each(Keys.all))
  (first, second) = (open_window("first", 5, stored), open_window("second", 42, stored))
  second.press("space")
  overtake(first, second, () => first.press("space"))

  for (seed, other) in [(42, 5), (5, 42)] {
    second.visit("/?course={seed}")
    expect reading(second, "Strokes") == "1"
    expect look_up_rows(second) == ["Course {other} · Hole 1 · 1 stroke"]
  }
}

test "nothing that's done to one course changes another's round, whether that's saved or not" {
  set_time_limit(5m)
  (deed, is_full) = (each(Deed.all), each(false, true))
  var saved = Shelf()
  saved[1] = [replay.of_play(deed.start())]
  for seed in [7, 42] { saved[seed] = pressed_at(192) }
  stored = storage_with(saved, keys: each(Keys.all))
  first = open_window("first", if deed == :removal { 5 } else { 1 }, stored)
  first.press("p")
  second = open_window("second", 42, stored)
  remove_round(second, 7)
  second.press("escape")
  second.set_storage_full(is_full)
  second.press("space")
  second.set_storage_full(false)

  if deed == :drop { first.press("p") }
  overtake(first, second, () => deed.perform(first))
  expect reading(second, "Strokes") == "2"
  second.reload()
  expect reading(second, "Strokes") == (if is_full { "1" } else { "2" })
  expect look_up_rows(second).all(row => not row.starts_with("Course 7 "))
}
