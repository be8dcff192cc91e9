// Fits a whole hole into a picture.
import ../rules/hole { Hole }
import ../rules/vector { Vector }

const margin = 10.0

// Holes run from left to right, so in a tall picture one is turned to run from bottom to top.
pub data Camera { size: Vector, origin: Vector, scale: F64, is_turned: Bool }

pub fn Camera.new(hole: Hole, size: Vector) -> Camera {
  is_turned = size.y > size.x
  var low = Vector { x: F64.infinity(), y: F64.infinity() }, high = low * -1.0
  for rock in hole.rocks {
    center = upright(rock.center, is_turned)
    low = Vector { x: min(low.x, center.x - rock.reach), y: min(low.y, center.y - rock.reach) }
    high = Vector { x: max(high.x, center.x + rock.reach), y: max(high.y, center.y + rock.reach) }
  }

  (width, height) = (max(size.x - 2.0 * margin, 1.0), max(size.y - 2.0 * margin, 1.0))
  scale = min(width / (high.x - low.x), height / (high.y - low.y))
  Camera { size, origin: (size - (low + high) * scale) / 2.0, scale, is_turned }
}

fn upright(point: Vector, is_turned: Bool) -> Vector {
  if is_turned { point.turned() * -1.0 } else { point }
}

// Where a point of the hole is in the picture.
pub fn Camera.place(self, point: Vector) -> Vector { @origin + upright(point, @is_turned) * @scale }

pub fn Camera.place_all(self, points: [Vector]) -> List<Vector> { points.map(it => @place(it)) }
