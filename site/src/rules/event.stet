// The things that can happen to a ball, which the card records and the page reacts to.
import ./ball { Ball }
import ./forecast { is_lost }
import ./hole { Hole }

pub type Event = handed(rock: Int) | dusted | landed(rock: Int) | lost | teed_up | holed

// What happened in one tick, in order.
pub fn events_between(hole: Hole, from: Ball, to: Ball) -> List<Event> {
  if from.motion == :flying and to.motion != :flying and is_lost(hole, from) { return [:lost] }

  var events = List<Event>()
  if to.rock != from.rock { events.push(:handed(to.rock)) }
  if to.is_dusty and not from.is_dusty { events.push(:dusted) }
  match (from.motion, to.motion) {
    (:flying, :rolling | :rising(_)) => events.push(:landed(to.rock))
    (:rising(_), :flying) => events.push(:teed_up)
    (:rolling, :holed) => events.push(:holed)
    else => {}
  }

  events
}
