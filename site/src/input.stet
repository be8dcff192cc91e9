// Hears every click, touch and key, even in a dialog, before the page acts on it. A busy page hears
// them late, so each time here is when the player made one, in milliseconds.
import browser

const half_second = 500.0

// This goes up at each of them, but not as a held key repeats, since something may be lying on it.
pub var count = 0

// A click or a touch. Until it's let go, it ends when it began.
data Pointing { began: F64, ended: F64 }

// It's none if the latest was a key.
var latest: Pointing? = none

// Those whose clicks have yet to come, by pointer. A busy page may hear the next touch first.
var unclicked = Map<Int, Pointing>()

// When a click or a touch last closed a sheet or a question.
var closed_at: F64? = none

fn hear(pointing: Pointing?) {
  @count += 1
  @latest = pointing
}

task listen {
  document.on_pointerdown(_ => hear(none), capture: true)
  document.on_keydown(event => if not event.repeat { hear(none) }, capture: true)
  document.on_click(event => hear_click(event), capture: true)
  await until false
}

// The views call these two, since only their events keep to the page's clock in a test.
pub fn hear_down(event: PointerEvent) {
  pointing = Pointing { began: event.time_stamp, ended: event.time_stamp }
  @unclicked[event.id] = pointing
  @latest = pointing
}

pub fn hear_up(event: PointerEvent) {
  if edit @unclicked.get(event.id) is some(pointing) { pointing.ended = event.time_stamp }
}

fn hear_click(event: browser.PointerEvent) {
  // A key that presses a button sends a click too, but with a count of 0. Not every browser says
  // which pointer a click is from.
  hear(if event.detail == 0 { none } else { @unclicked.swap_remove(event.pointer_id) else @latest })
}

// If a click or a touch is being acted on, this holds back the second half of a double one.
pub fn hold_pointer() {
  if @latest is some(pointing) { @closed_at = pointing.ended }
}

// Whether what's being acted on is a click or a touch that's held back.
pub fn is_held_back() -> Bool {
  (some(pointing), some(closed)) = (@latest, @closed_at) else return false
  pointing.began - closed <= half_second
}
