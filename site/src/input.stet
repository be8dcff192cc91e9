// Hears every click, touch and key, even in a dialog, before the page acts on it. A busy page hears
// them late, so each time here is when the player made one, in milliseconds.
import browser
import ./rules/vector { Vector }

const half_second = 500.0

// How far apart the halves of a double tap or click may be, in CSS pixels.
const finger_slip = 30.0
const mouse_slip = 4.0

// This goes up at each of them, but not as a held key repeats, since something may be lying on it.
pub var count = 0

// A click or a touch. Until it's let go, it ends when it began.
data Pointing { began: F64, ended: F64, place: Vector, slip: F64, is_on_notice: Bool }

// It's none if the latest was a key.
var latest: Pointing? = none

// Those whose clicks have yet to come, by pointer. A busy page may hear the next touch first.
var unclicked = Map<Int, Pointing>()

// When a click or a touch last closed a sheet or a question.
var closed_at: F64? = none

// The last click or touch that was let through, where its click fell, and what was there.
data Click { pointing: Pointing, spot: Vector, control: Element? }

var last_click: Click? = none

fn hear(pointing: Pointing?) {
  @count += 1
  @latest = pointing
}

task listen {
  document.on_pointerdown(_ => hear(none), capture: true)
  document.on_keydown(event => if not event.repeat { hear_key() }, capture: true)
  document.on_click(event => hear_click(event), capture: true)
  await until false
}

// Clicks that have a key between them aren't a double one.
fn hear_key() {
  hear(none)
  @last_click = none
}

// The views call these two, since only their events keep to the page's clock in a test.
pub fn hear_down(event: PointerEvent) {
  pointing = Pointing {
    began: event.time_stamp,
    ended: event.time_stamp,
    place: Vector { x: event.client_x, y: event.client_y },
    slip: if event.touch or event.pen { finger_slip } else { mouse_slip },
    is_on_notice: is_in_notice(browser.event_of(event.handle)?.target),
  }

  @unclicked[event.id] = pointing
  @latest = pointing
}

pub fn hear_up(event: PointerEvent) {
  if edit @unclicked.get(event.id) is some(pointing) { pointing.ended = event.time_stamp }
}

fn hear_click(event: browser.PointerEvent) {
  // A key that presses a button sends a click too, but with a count of 0. Not every browser says
  // which pointer a click is from.
  hear(if event.detail == 0 { none } else { @unclicked.swap_remove(event.pointer_id) else @latest })
  pointing = @latest else return

  // If a notice comes or goes under a finger, its click lands on something that it never touched.
  if is_second_half(pointing) or is_in_notice(event.target) != pointing.is_on_notice {
    event.prevent_default()
    event.stop_immediate_propagation()
  } else {
    spot = Vector { x: event.client_x, y: event.client_y }
    @last_click = Click { pointing, spot, control: control_at(spot) }
  }
}

// Whether it's the rest of a double click or tap whose first half put something else in its place.
// Stet drops those too, but only if the page is quick enough.
fn is_second_half(pointing: Pointing) -> Bool {
  Click { pointing: first, spot, control } = @last_click else return false
  pointing.began - first.ended <= half_second
    and pointing.place.distance_to(first.place) <= first.slip
    and control_at(spot) != control
}

fn is_in_notice(target: EventTarget?) -> Bool {
  target?.as<Element>()?.closest(".toast") is not none
}

fn control_at(spot: Vector) -> Element? {
  element = try document.element_from_point(spot.x, spot.y)
  element.closest("button") else element
}

// If a click or a touch is being acted on, its second half presses nothing, however far off it is.
pub fn drop_second_half() {
  if @latest is not none and edit @last_click is some(click) {
    click.pointing.slip = F64.infinity()
  }
}

// If a click or a touch is being acted on, no other is a stroke for half a second after it.
pub fn hold_pointer() {
  if @latest is some(pointing) { @closed_at = pointing.ended }
}

// Whether what's being acted on is a click or a touch that's held back.
pub fn is_held_back() -> Bool {
  pointing = @latest else return false
  is_second_half(pointing)
    or (@closed_at is some(closed) and pointing.began - closed <= half_second)
}
