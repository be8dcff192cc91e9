// The lines to draw round each rock's zone. They're the edges of what `Hole.owner` gives it.
import math { tau }
import ./hole { Hole, Rock }
import ./vector { Vector }

// A zone's rim is drawn as straight pieces, none of which spans more than this angle.
const longest_piece = tau / 180.0

// The part of a rock's circle that a neighbor cuts off, running clockwise from one angle to
// another.
data Opening { from: F64, to: F64 }

fn opening(rock: Rock, neighbor: Rock) -> Opening {
  between = neighbor.center - rock.center
  to_gate = (rock.reach * rock.reach - neighbor.depth(rock.center)) / (2.0 * between.length())
  half = (to_gate / rock.reach).acos()
  from = (between.angle() - half).floor_mod(tau)
  Opening { from, to: from + 2.0 * half }
}

// The two ends of the gate, which is the straight line between neighbors' zones.
pub fn gate(rock: Rock, neighbor: Rock) -> (Vector, Vector) {
  angles = opening(rock, neighbor)
  (on_rim(rock, angles.from), on_rim(rock, angles.to))
}

fn on_rim(rock: Rock, angle: F64) -> Vector { rock.center + Vector.polar(rock.reach, angle) }

// Whether each rock's circle crosses those of its neighbors in the chain, and no others.
pub fn is_chain(rocks: [Rock]) -> Bool {
  for later, rock in rocks {
    for earlier, other in rocks[..later] {
      overlaps = rock.center.distance_to(other.center) < rock.reach + other.reach
      if overlaps != (earlier == later - 1) { return false }
    }
  }

  true
}

// The corners of a polygon round one rock's zone. The hole's rocks have to be a chain.
pub fn outline(hole: Hole, index: Int) -> List<Vector> {
  rock = hole.rocks[index]
  var openings = List<Opening>()
  for beside in [index - 1, index + 1] {
    if hole.rocks.get(beside) is some(neighbor) { openings.push(opening(rock, neighbor)) }
  }

  openings.sort_by(angles => angles.from)
  match openings {
    [first, second] => rim(rock, first.to, second.from) + rim(rock, second.to, first.from + tau)
    [only] => rim(rock, only.to, only.from + tau)
    else => rim(rock, 0.0, tau)
  }
}

fn rim(rock: Rock, from: F64, to: F64) -> List<Vector> {
  pieces = ((to - from) / longest_piece).ceil().to_int_clamped(1, 360)
  List.filled_by(pieces + 1, i => on_rim(rock, from + (to - from) * F64(i) / F64(pieces)))
}
