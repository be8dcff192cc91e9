// What the page tests do and see, as a player would.
import test_tabs { BrowserTab, becomes_true, css, wait }
import ./rules/play { Play }
import ./rules/samples { played }

// The value that's shown under a heading such as "Strokes".
pub fn reading(tab: BrowserTab, heading: Str) -> Text {
  for text in tab.texts(css("dl > div")) {
    if text.strip_prefix(heading) is some(value) { return value.trim() }
  }

  panic("nothing is headed {heading}")
}

pub fn strokes(tab: BrowserTab) -> Int {
  reading(tab, "Strokes").to_int() else panic("the strokes aren't a number")
}

// The rival's name, its strokes on this hole and the player's lead, or nothing if there's no rival.
pub fn standing(tab: BrowserTab) -> Text { tab.texts(css(".standing dl > div")).join(", ") }

// The words of each notice that's showing, with the newest first.
pub fn notices(tab: BrowserTab) -> List<Text> { tab.texts(css(".toast > span")) }

pub const unsaved = "Your changes couldn't be saved on this device."

// The list of other rounds, while the Courses sheet is open.
pub fn rows(tab: BrowserTab) -> List<Text> { tab.texts(css(".other-rounds .round")) }

// Opens the Courses sheet just to read them.
pub fn look_up_rows(tab: BrowserTab) -> List<Text> {
  tab.click(css(".course"))
  found = rows(tab)
  tab.press("escape")
  found
}

pub fn tap(tab: BrowserTab) { tab.click(css(".stage")) }

pub fn is_time_to_tap(tab: BrowserTab) -> Bool { tab.count(css(".stroke.now")) == 1 }

// Taps a moment after the ball next comes onto the caddie's gold stretch.
pub fn follow_caddie(tab: BrowserTab) {
  expect becomes_true(5s, () => not is_time_to_tap(tab))
  expect becomes_true(30s, () => is_time_to_tap(tab))
  wait(200ms)
  tap(tab)
}

// Plays the first hole of course 1 in three strokes, and returns as the ball drops.
pub fn hole_out(tab: BrowserTab) {
  for _ in 0..3 { follow_caddie(tab) }
  expect becomes_true(15s, () => tab.is_visible("In the cup!"))
}

// This is for a hole that has a stroke.
pub fn restart_hole(tab: BrowserTab) {
  for label in ["Restart the hole", "Restart it"] { tab.click(label) }
}

// The last of these answers the question.
pub const start_over_buttons: List<Text> = [css(".course"), "Start this one over", "Erase it"]

pub fn ask_to_start_over(tab: BrowserTab) {
  for target in start_over_buttons[..2] { tab.click(target) }
}

pub fn start_over(tab: BrowserTab) {
  for target in start_over_buttons { tab.click(target) }
}

// It leaves the Courses sheet open.
pub fn remove_round(tab: BrowserTab, seed: Int) {
  for target in [css(".course"), css("#remove-{seed}"), "Erase it"] { tab.click(target) }
}

// Everything that saves a round.
pub type Deed = stroke | drop | restart | next_hole | start_over | removal

// A round of course 1 in which it can be done. The ball is in the cup, or a second or so from it.
pub fn Deed.start(self) -> Play {
  played(1, [62, 347, 820], if self == :next_hole { 1064 } else { 1000 })
}

// Does it to course 1's round. The tab has to be on that course, or for a removal on another.
pub fn Deed.perform(self, tab: BrowserTab) {
  match self {
    :stroke => tap(tab)
    :drop => wait(1500ms)
    :restart => restart_hole(tab)
    :next_hole => for label in ["Scorecard", "Play on"] { tab.click(label) }
    :start_over => start_over(tab)
    :removal => remove_round(tab, 1)
  }
}

// Presses a button, and gives what it copied, less the site's address.
pub fn copied_by(tab: BrowserTab, button: Str) -> Text {
  tab.click(button)
  link = tab.copied() else panic("nothing was copied")
  expect link.starts_with("http")
  "/{link.cut_last('/').1 else panic("it has no path")}"
}
