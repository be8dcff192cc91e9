// Decides which clicks and touches the page ignores. `is_ignored` has every such rule, and the rest
// of this file keeps the facts that it goes by.
import browser
import ./rules/vector { Vector }

// A busy page hears presses late, so each time here is when the player made one, in milliseconds.
const half_second = 500.0

// How far apart the halves of a double tap or click may be, in CSS pixels.
const finger_slip = 30.0
const mouse_slip = 4.0

// A click or a touch. Until it's let go, it ends when it began.
data Pointing { began: F64, ended: F64, place: Vector, slip: F64, began_on_notice: Bool }

type Press = key | pointer(Pointing)

// What a press is about to do. One on the Stroke button is first a click, and then a stroke.
type Attempt = stroke | click(lands_on_notice: Bool)

// A click that was let through, where it fell, and what was there.
data Click { pointing: Pointing, spot: Vector, control: Element?, has_removed_round: Bool = false }

// The earlier presses that can make a later one count for nothing. `closed_at` is when a click or a
// touch last closed a sheet or a question.
data Earlier { click: Click? = none, closed_at: F64? = none }

var earlier = Earlier {}

// The press that the page is acting on.
var latest = Press.key

// The pointers whose clicks have yet to come, by id. A busy page may hear the next touch first.
var unclicked = Map<Int, Pointing>()

fn is_ignored(press: Press, attempt: Attempt) -> Bool {
  // A key always counts.
  :pointer(pointing) = press else return false

  // The second half of a double tap was meant for the control that the first half pressed, so it
  // mustn't press one that has taken its place. Stet drops those too, but only on a quick page.
  if @earlier.click is some(first) and pointing.began - first.pointing.ended <= half_second {
    is_near = pointing.place.distance_to(first.pointing.place) <= first.pointing.slip

    // Removing a round moves the rows under the question, so then a tap anywhere is a second half.
    if (is_near or first.has_removed_round) and control_at(first.spot) != first.control {
      return true
    }
  }

  match attempt {
    // A press that was meant for a sheet or a question that has just closed mustn't cost a stroke.
    :stroke => @earlier.closed_at is some(closed) and pointing.began - closed <= half_second

    // If a notice comes or goes under a finger, its click lands on something that it never touched.
    :click(lands_on_notice) => lands_on_notice != pointing.began_on_notice
  }
}

// The game asks this before each stroke.
pub fn is_stroke_ignored() -> Bool { is_ignored(@latest, :stroke) }

// The press that's being acted on has closed a sheet or a question.
pub fn note_closing() {
  if @latest is :pointer(pointing) { @earlier.closed_at = pointing.ended }
}

// The press that's being acted on has removed a round from the list.
pub fn note_removal() {
  if @latest is :pointer(_) and edit @earlier.click is some(click) {
    click.has_removed_round = true
  }
}

// The views pass the pointer on, since only their events keep to the page's clock in a test. Page
// does so for all but a sheet, which keeps the event to itself, and Stage, which acts on it first.
pub fn hear_down(event: PointerEvent) {
  pointing = Pointing {
    began: event.time_stamp,
    ended: event.time_stamp,
    place: Vector { x: event.client_x, y: event.client_y },
    slip: if event.touch or event.pen { finger_slip } else { mouse_slip },
    began_on_notice: is_in_notice(browser.event_of(event.handle)?.target),
  }

  @unclicked[event.id] = pointing
  @latest = :pointer(pointing)
}

pub fn hear_up(event: PointerEvent) {
  if edit @unclicked.get(event.id) is some(pointing) { pointing.ended = event.time_stamp }
}

// These are heard before any control acts on them, even in a dialog.
task listen {
  document.on_keydown(event => if not event.repeat { hear_key() }, capture: true)
  document.on_click(event => hear_click(event), capture: true)
  await until false
}

fn hear_key() {
  @latest = :key

  // Clicks that have a key between them aren't a double one.
  @earlier.click = none
}

fn hear_click(event: browser.PointerEvent) {
  // A key that presses a button sends a click too, but with a count of 0. Not every browser says
  // which pointer a click is from, and then it's taken to be from the latest.
  if event.detail == 0 {
    @latest = :key
  } else if @unclicked.swap_remove(event.pointer_id) is some(pointing) {
    @latest = :pointer(pointing)
  }

  if is_ignored(@latest, :click(is_in_notice(event.target))) {
    event.prevent_default()
    event.stop_immediate_propagation()
  } else if @latest is :pointer(pointing) {
    spot = Vector { x: event.client_x, y: event.client_y }
    @earlier.click = Click { pointing, spot, control: control_at(spot) }
  }
}

fn is_in_notice(target: EventTarget?) -> Bool {
  target?.as<Element>()?.closest(".toast") is not none
}

fn control_at(spot: Vector) -> Element? {
  element = try document.element_from_point(spot.x, spot.y)
  element.closest("button") else element
}
