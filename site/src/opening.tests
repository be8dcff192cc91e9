// Sets up a tab for a page test: its screen, what its browser has stored, and its address.
import json
import test_tabs { BrowserTab, open_blank_tab, wait }
import ./rules/play { Play }
import ./rules/replay
import ./rules/shelf { Shelf }

pub table Screen | width: Int | height: Int {
  laptop         | 1280       | 800
  phone          | 390        | 800
  small_phone    | 340        | 640
  sideways       | 800        | 380
}

// Keys in the browser's storage, each with its text or with none.
pub type Stored = List<(Text, Text?)>

// Tabs of the same `browser` share their storage. Few frames make a wait cheap.
pub fn open_page(
  address: Str,
  stored: Stored = [],
  is_full: Bool = false,
  screen: Screen = :laptop,
  is_touched: Bool = false,
  frame_rate: Int = 10,
  browser: Str = "tab",
) -> BrowserTab {
  tab = open_blank_tab(browser: browser)
  if is_touched { tab.add_touch_screen() }
  tab.set_frame_rate(frame_rate)
  tab.resize(screen.width, screen.height)
  store_all(tab, stored)
  tab.set_storage_full(is_full)
  tab.visit(address)
  tab
}

pub fn open_course(seed: Int = 1, stored: Stored = []) -> BrowserTab {
  open_page("/?course={seed}", stored: stored)
}

// Opens course 1 as someone who has already played these holes.
pub fn open_saved(plays: [Play]) -> BrowserTab { open_course(stored: after_playing(plays)) }

// The same, but with a challenge in the address.
pub fn open_challenge(beat: Str, plays: [Play] = []) -> BrowserTab {
  tab = open_page("/?course=1&beat={beat}", stored: after_playing(plays))
  wait_for_check()
  tab
}

// In a test, checking a challenge takes 11 ms.
pub fn wait_for_check() { wait(20ms) }

// A test gives a page only 30 seconds to open, and on a busy machine a long round can take longer
// to load. The next three load one in a page that's already open. standing.tests goes straight in.

// Gives a tab these holes as another tab's save, which closes any sheet.
pub fn with_saved(tab: BrowserTab, plays: [Play]) -> BrowserTab {
  store_all(tab, after_playing(plays))
  tab
}

// Pauses a tab that's on course 2, and takes it to course 1.
pub fn cross_to_course_1(tab: BrowserTab) {
  tab.press("p")
  tab.click("Course 2")
  tab.type("Course number", "1")
  tab.press("enter")
}

// As after a reload, the page knows only what's stored. It's on course 1, and paused.
pub fn reopen(tab: BrowserTab) {
  tab.visit("/?course=2")
  cross_to_course_1(tab)
}

// A page that's open takes these as another tab's writes, which it misses unless `is_heard`.
pub fn store_all(tab: BrowserTab, stored: Stored, is_heard: Bool = true) {
  for (key, text) in stored { tab.store(:local, key, text, is_heard: is_heard) }
}

// What the browser keeps under a course's key, for someone who has played these holes.
pub fn saved_text(plays: [Play]) -> Text { json.encode(plays.map(replay.of_play)) }

// What's stored for someone who has played these holes of course 1.
pub fn after_playing(plays: [Play]) -> Stored {
  if plays.is_empty() { [] } else { [("round/1", saved_text(plays))] }
}

// Today each course's round has a key of its own. A player who last saved with an earlier version
// has them all under one old key, which a save has to leave alone.
pub type Keys = own | old

// What's stored for these rounds.
pub fn storage_with(rounds: Shelf, keys: Keys = :own) -> Stored {
  match keys {
    :own => rounds.map((seed, holes) => ("round/{seed}", some(json.encode(holes))))
    :old => [("rounds", json.encode(rounds))]
  }
}
