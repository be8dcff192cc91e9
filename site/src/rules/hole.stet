// The ground that one hole is played on, and the rule for which asteroid pulls where.
// Lengths are in meters, times in seconds and angles in radians.
import ./vector { Vector }

// A ball is teed up in a circular orbit this far above the ground, and at this speed.
pub const tee_height = 26.0
pub const tee_speed = 96.0

pub table Spin     | sign: F64 {
  clockwise        | 1.0
  counterclockwise | -1.0
}

// An asteroid. It pulls no further than `reach` from its center, and `spin` is the way that its
// tee orbit runs.
pub data Rock { name: Text, center: Vector, radius: F64, reach: F64, spin: Spin }

pub fn Rock.tee_radius(self) -> F64 { @radius + tee_height }

// Gravity at a distance of one meter. It's whatever makes the tee orbit a circle, so a larger rock
// pulls harder.
pub fn Rock.strength(self) -> F64 { tee_speed * tee_speed * @tee_radius() }

// How deep a point lies within the rock's reach. It's positive only inside that circle, and two
// rocks' depths are equal only on the straight line through the points where their circles cross.
pub fn Rock.depth(self, point: Vector) -> F64 {
  offset = point - @center
  @reach * @reach - offset.dot(offset)
}

pub fn Rock.height_of(self, point: Vector) -> F64 { point.distance_to(@center) - @radius }

// The way that's up at this point, one meter long. At the very center, or too far off to measure,
// there's no such way, and it's taken to be the top of the picture.
pub fn Rock.up_at(self, point: Vector) -> Vector {
  claim result.is_unit()

  offset = point - @center
  if 1e-9 < offset.length() < 1e20 { offset.with_length(1.0) } else { Vector { y: -1.0 } }
}

// A cloud of dust, which is this game's sand trap.
pub data Cloud { center: Vector, radius: F64 }

pub fn Cloud.covers(self, point: Vector) -> Bool {
  offset = point - @center
  offset.dot(offset) < @radius * @radius
}

// The rocks run in a chain from the tee to the green, and the cup is at `cup_angle` on the green.
pub data Hole { rocks: List<Rock>, clouds: List<Cloud>, cup_angle: F64 } where rocks.size >= 1

pub fn Hole.green_index(self) -> Int { @rocks.size - 1 }
pub fn Hole.green(self) -> read Rock { @rocks[@green_index()] }
pub fn Hole.cup(self) -> Vector { @green().center + Vector.polar(@green().radius, @cup_angle) }

pub fn Hole.is_dusty(self, point: Vector) -> Bool { @clouds.any(cloud => cloud.covers(point)) }

// The index of the one rock that pulls at this point, or none if the point is out of bounds.
pub fn Hole.owner(self, point: Vector) -> Int? {
  // A point is out of bounds exactly when it's outside every circle.
  claim (result is none) == (every rock in @rocks { not (rock.depth(point) > 0.0) })

  // Otherwise it's inside its owner's circle, and on the owner's side of every dividing line.
  claim if result is some(index) {
    0 <= index < @rocks.size
      and @rocks[index].depth(point) > 0.0
      and (every rock in @rocks { not (rock.depth(point) > @rocks[index].depth(point)) })
  }

  var owner: Int? = none, deepest = 0.0
  for index, rock in @rocks {
    invariant match owner {
      some(found) => 0 <= found < index and deepest > 0.0 and deepest == @rocks[found].depth(point)
      none => deepest == 0.0
    }

    invariant every seen in @rocks[..index] { not (seen.depth(point) > deepest) }

    depth = rock.depth(point)
    if depth > deepest {
      owner = index
      deepest = depth
    }
  }

  owner
}
