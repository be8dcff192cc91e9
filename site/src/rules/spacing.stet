// Rocks are far enough apart that each one's ground and tee orbit lie within its own zone.
import ./hole { Hole, Rock }
import ./vector { Vector }

// These limits take in every chain that layout.stet can propose, and the proof below needs them.
const largest_radius = 36.0
const least_reach = 155.0
const greatest_reach = 205.0
const least_gap = 238.0
const furthest_center = 10_000.0

// This is a meter beyond the largest tee orbit.
const near = 63.0

pub fn is_spaced(hole: Hole) -> Bool {
  claim result == every later, rock in hole.rocks {
    is_within_limits(rock) and every other in hole.rocks[..later] { are_apart(rock, other) }
  }

  for later, rock in hole.rocks {
    if not is_within_limits(rock) { return false }
    if not hole.rocks[..later].all(other => are_apart(rock, other)) { return false }
  }

  true
}

pub fn is_within_limits(rock: Rock) -> Bool {
  0.0 < rock.radius <= largest_radius
    and least_reach <= rock.reach <= greatest_reach
    and rock.center.x.abs() <= furthest_center
    and rock.center.y.abs() <= furthest_center
}

fn are_apart(rock: Rock, other: Rock) -> Bool {
  gap = rock.center - other.center
  gap.dot(gap) >= least_gap * least_gap
}

pub spec fn is_near(rock: Rock, point: Vector) -> Bool {
  offset = point - rock.center
  offset.x.abs() <= near and offset.y.abs() <= near and offset.dot(offset) <= near * near
}

// A point that's no higher than a rock's tee orbit is near that rock.
pub proof fn low_is_near(rock: Rock, up: Vector, distance: F64) {
  require up.is_unit()

  claim if is_within_limits(rock) and 0.0 <= distance <= rock.tee_radius() + 0.001 {
    is_near(rock, rock.center + up * distance)
  }
}

// A point that's near a rock is deeper in that rock's circle than in any other's.
pub proof fn owns_what_is_near(hole: Hole, index: Int, point: Vector) {
  require is_spaced(hole) and 0 <= index < hole.rocks.size and is_near(hole.rocks[index], point)

  claim hole.owner(point) == index

  prove hole.rocks[index].depth(point) >= 20_000.0
  prove every i, other in hole.rocks { i == index or other.depth(point) <= 19_000.0 } by {
    if i != index { is_shallow_near_another(hole.rocks[index], other, point) }
  }
}

proof fn is_shallow_near_another(rock: Rock, other: Rock, point: Vector) {
  require is_within_limits(rock) and is_within_limits(other) and is_near(rock, point)
  require are_apart(rock, other) or are_apart(other, rock)

  claim other.depth(point) <= 19_000.0

  (own, far, gap) = (point - rock.center, point - other.center, rock.center - other.center)
  square_of_gap(own.x, far.x, gap.x)
  square_of_gap(own.y, far.y, gap.y)
}

// This stands in for the triangle inequality, along one axis.
proof fn square_of_gap(own: F64, far: F64, gap: F64) {
  require own.abs() <= 1e5 and far.abs() <= 1e5 and gap.abs() <= 1e5
  require (far - own - gap).abs() <= 1e-8

  claim gap * gap <= 2.0 * (own * own) + 2.0 * (far * far) + 1.0

  prove (own + far) * (own + far) >= 0.0

  // The squares of a difference and of a sum add up to twice the two squares.
  prove gap * gap + (own + far) * (own + far) <= 2.0 * (own * own) + 2.0 * (far * far) + 0.5
}
