// Hears every click, touch and key, even in a dialog, before the page acts on it.
import browser

// This goes up at each of them, but not as a held key repeats, since something may be lying on it.
pub var count = 0

// Whether the latest was a click or a touch.
var is_pointing = false

fn hear(is_pointer: Bool) {
  @count += 1
  @is_pointing = is_pointer
}

task listen {
  document.on_pointerdown(_ => hear(true), capture: true)
  document.on_keydown(event => if not event.repeat { hear(false) }, capture: true)

  // A key that presses a button sends a click too, but with a count of 0.
  document.on_click(event => hear(event.detail > 0), capture: true)
  await until false
}

// If a click or a touch is being acted on, this holds back the second half of a double one.
pub fn hold_pointer() {
  if @is_pointing { hold() }
}

action hold() {
  restart if running

  await sleep(500ms)
}

// Whether what's being acted on is a click or a touch that's held back.
pub fn is_held_back() -> Bool { @is_pointing and hold.running }
