// Small holes for tests, with round numbers so that answers can be worked out by hand.
import ./hole { Hole, Rock }
import ./vector { Vector }

pub fn at(x: F64, y: F64) -> Vector { Vector { x, y } }

// Its tee orbit has a radius of 50.
pub fn rock_at(name: Str, x: F64, y: F64, reach: F64 = 170.0) -> Rock {
  Rock { name, center: at(x, y), radius: 24.0, reach, spin: :clockwise }
}

pub fn lone_rock(reach: F64 = 170.0) -> Hole {
  Hole { rocks: [rock_at("Ida", 0.0, 0.0, reach: reach)], clouds: [], cup_angle: 0.0 }
}

// The gate between these runs from (150, -80) to (150, 80), and the cup is at (324, 0).
pub fn two_rocks() -> Hole {
  Hole {
    rocks: [rock_at("Ida", 0.0, 0.0), rock_at("Eros", 300.0, 0.0)],
    clouds: [],
    cup_angle: 0.0,
  }
}
