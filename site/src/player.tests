// What the page tests do and see, as a player would.
import json
import test_tabs { BrowserTab, becomes_true, css, open_blank_tab, wait }
import ./rules/course { Seed }
import ./rules/play { Play }
import ./rules/replay
import ./rules/survey

pub fn open_course(seed: Int = 1) -> BrowserTab {
  tab = open_blank_tab()
  tab.set_frame_rate(10)
  tab.visit("/?course={seed}")
  tab
}

// The value that's shown under a heading such as "Strokes".
pub fn reading(tab: BrowserTab, heading: Str) -> Text {
  for text in tab.texts(css("dl > div")) {
    if text.strip_prefix(heading) is some(value) { return value.trim() }
  }

  panic("nothing is headed {heading}")
}

// The rival's name, its strokes on this hole and the player's lead, or nothing if there's no rival.
pub fn standing(tab: BrowserTab) -> Text { tab.texts(css(".standing dl > div")).join(", ") }

// The words of each notice that's showing, with the newest first.
pub fn notices(tab: BrowserTab) -> List<Text> { tab.texts(css(".toast > span")) }

pub const unsaved = "Your changes couldn't be saved on this device."

pub fn tap(tab: BrowserTab) { tab.click(css(".stage")) }

pub fn is_time_to_tap(tab: BrowserTab) -> Bool { tab.count(css(".stroke.now")) == 1 }

// Taps a moment after the ball next comes onto the caddie's gold stretch.
pub fn follow_caddie(tab: BrowserTab) {
  expect becomes_true(5s, () => not is_time_to_tap(tab))
  expect becomes_true(30s, () => is_time_to_tap(tab))
  wait(200ms)
  tap(tab)
}

// Plays the first hole of course 1 in three strokes, and returns as the ball drops.
pub fn hole_out(tab: BrowserTab) {
  for _ in 0..3 { follow_caddie(tab) }
  expect becomes_true(15s, () => tab.is_visible("In the cup!"))
}

// The first few holes of a course, each played to the end by the survey that laid it out.
pub fn finished_holes(count: Int, seed: Seed = 1) -> List<Play> {
  List.filled_by(
    count,
    index => survey.play_out(course.lay_out(seed, index + 1), 9) else panic("it can't be finished"),
  )
}

// What the browser keeps for someone who has played these holes of a course.
pub fn saved_text(plays: [Play]) -> Text { json.encode(plays.map(replay.of_play)) }

// Opens course 1 as someone who has already played these holes.
pub fn open_saved(plays: [Play]) -> BrowserTab {
  tab = open_course()
  tab.store(:local, "round/1", saved_text(plays))
  tab.reload()
  tab
}

// The holes of course 1, played by the presses in a link's text. Each runs until its ball drops.
pub fn played_as(text: Str) -> List<Play> {
  var plays = List<Play>()
  for hole in text.split('_') {
    var play = Play(course.lay_out(1, plays.size + 1))
    for press in hole.split('.') {
      play.wait((press.to_int() else panic("{press} isn't a tick")) - play.ticks)
      play.press()
    }

    play.wait(1800)
    expect play.is_holed()
    plays.push(play)
  }

  plays
}

// Presses a button, and gives what it copied, less the site's address.
pub fn copied_by(tab: BrowserTab, button: Str) -> Text {
  tab.click(button)
  link = tab.copied() else panic("nothing was copied")
  expect link.starts_with("http")
  "/{link.cut_last('/').1 else panic("it has no path")}"
}

// Opens a challenge on course 1, as someone who has already played these holes.
pub fn open_challenge(beat: Str, plays: [Play] = []) -> BrowserTab {
  tab = open_blank_tab()
  tab.set_frame_rate(10)
  if not plays.is_empty() { tab.store(:local, "round/1", saved_text(plays)) }
  tab.visit("/?course=1&beat={beat}")
  wait_for_check()
  tab
}

// In a test, checking a challenge takes 11 ms.
pub fn wait_for_check() { wait(20ms) }

// Gives a tab these holes as another tab's save, which closes any sheet. On a busy machine, laying
// out six holes can outlast the 30 seconds that a test gives a page to open.
pub fn with_saved(tab: BrowserTab, plays: [Play]) -> BrowserTab {
  tab.store(:local, "round/1", saved_text(plays))
  tab
}
