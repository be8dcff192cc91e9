// The room that some letters take up in a picture. All lengths are in CSS pixels.
import ../rules/vector { Vector }

// The box round some letters. `half` is half of its width and height.
pub data Plate { center: Vector, half: Vector }

pub fn Plate.distance_to(self, point: Vector) -> F64 {
  offset = point - @center
  Vector { x: max(offset.x.abs() - @half.x, 0.0), y: max(offset.y.abs() - @half.y, 0.0) }.length()
}

// Whether it's all in a picture of this size.
pub fn Plate.is_within(self, size: Vector) -> Bool {
  (low, high) = (@center - @half, @center + @half)
  low.x >= 0.0 and low.y >= 0.0 and high.x <= size.x and high.y <= size.y
}

pub fn Plate.overlaps(self, other: Plate) -> Bool {
  (gap, room) = (other.center - @center, other.half + @half)
  gap.x.abs() < room.x and gap.y.abs() < room.y
}

// Whether it overlaps a line of this width, with square ends. Each piece of the line is a box
// too, and two boxes are apart just when there's a gap between them along a side of one.
pub fn Plate.touches(self, line: [Vector], width: F64) -> Bool {
  for index in 1..line.size {
    along = (line[index] - line[index - 1]) / 2.0
    across = along.turned().with_length(width / 2.0)
    offset = line[index] - along - @center
    is_apart = [Vector { x: 1.0 }, Vector { y: 1.0 }, along, across].any(side => {
      own_reach = @half.x * side.x.abs() + @half.y * side.y.abs()
      offset.dot(side).abs() > own_reach + along.dot(side).abs() + across.dot(side).abs()
    })

    if not is_apart { return true }
  }

  false
}
