// Hears every click, touch and key, even in a dialog, before the page acts on it.
import browser

// Whether the latest of them was a click or a touch.
var is_pointing = false

task listen {
  document.on_pointerdown(_ => @is_pointing = true, capture: true)
  document.on_keydown(_ => @is_pointing = false, capture: true)

  // A key that presses a button sends a click too, but with a count of 0.
  document.on_click(event => @is_pointing = event.detail > 0, capture: true)
  await until false
}

// If a click or a touch is being acted on, this holds back the second half of a double one.
pub fn hold_pointer() {
  if @is_pointing { hold() }
}

action hold() {
  restart if running

  await sleep(500ms)
}

// Whether what's being acted on is a click or a touch that's held back.
pub fn is_held_back() -> Bool { @is_pointing and hold.running }
