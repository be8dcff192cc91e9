// A position or a velocity in the plane, with y pointing down as it does on a canvas.
//
// Never assign to a Vector's x or y. Make a new Vector instead. One such assignment, anywhere in
// the page, slows all its physics by about a third, and so the loading of every round.
pub data Vector { x: F64 = 0.0, y: F64 = 0.0 }
pub Vector is vector

pub fn Vector.polar(length: F64, angle: F64) -> Vector {
  Vector { x: length * angle.cos(), y: length * angle.sin() }
}

pub fn Vector.dot(self, other: Vector) -> F64 { @x * other.x + @y * other.y }

// This is positive if `other` is clockwise from this vector on the screen.
pub fn Vector.cross(self, other: Vector) -> F64 { @x * other.y - @y * other.x }

pub fn Vector.length(self) -> F64 { @dot(self).sqrt() }
pub fn Vector.distance_to(self, other: Vector) -> F64 { (self - other).length() }
pub fn Vector.angle(self) -> F64 { @y.atan2(@x) }

// Whether it's one unit long, give or take rounding.
pub fn Vector.is_unit(self) -> Bool { (@dot(self) - 1.0).abs() <= 1e-9 }

// A quarter turn clockwise on the screen.
pub fn Vector.turned(self) -> Vector { Vector { x: -@y, y: @x } }

// The same direction at another length. Zero has no direction, so it stays zero.
pub fn Vector.with_length(self, length: F64) -> Vector {
  present = @length()
  if present == 0.0 { self } else { self * (length / present) }
}
