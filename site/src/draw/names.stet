// Finds a place for each rock's name, and draws it there. All lengths are in CSS pixels.
import math { pi }
import ../rules/hole { Hole, Rock }
import ../rules/vector { Vector }
import ./asteroid
import ./camera { Camera }
import ./plate { Plate }
import ./shapes { Pen }

// How many pixels a name keeps from a tee orbit, so that the ball gets by.
const margin = 4.0

pub fn draw(pen: Pen, camera: Camera, hole: Hole, color: Str) {
  size = (11.0 * camera.scale).clamp(9.0, 14.0)
  widths = hole.rocks.map(rock => shapes.label_width(pen, rock.name, size))
  is_inside = fit_inside(camera, hole, widths, size)
  for index, plate in place(camera, hole, widths, size) {
    name = hole.rocks[index].name

    // Outside the orbit a name may find no place off dust, on which it would be lost.
    if not is_inside {
      shapes.outline_label(pen, name, plate.center, "#0f4440c0", size)
    }

    shapes.label(pen, name, plate.center, color, size: size)
  }
}

// Names lie inside the tee orbits if they all have room there, and otherwise outside them. The
// orbit curves round a name, so it comes closest at the name's far corners.
fn fit_inside(camera: Camera, hole: Hole, widths: [F64], size: F64) -> Bool {
  for index, rock in hole.rocks {
    corner = Vector { x: widths[index] / 2.0, y: rock.radius * camera.scale + 1.4 * size }
    if corner.length() + margin > rock.tee_radius() * camera.scale { return false }
  }

  true
}

// `widths` has that of each rock's name, in letters of this size.
fn place(camera: Camera, hole: Hole, widths: [F64], size: F64) -> List<Plate> {
  is_inside = fit_inside(camera, hole, widths, size)
  var plates = List<Plate>()
  for index, rock in hole.rocks {
    center = camera.place(rock.center)
    half = Vector { x: widths[index] / 2.0, y: 0.6 * size }
    inside = rock.radius * camera.scale + 0.9 * size
    offset = Vector { y: if is_inside { inside } else { clearance(camera, rock) + half.y } }

    // Each name goes under its rock, or over it if the flag is in the way. In a hole that runs
    // upward, so are the caddie's words and a rival's marks, if it's outside the orbit.
    is_over = if index == hole.green_index() {
      camera.place(hole.cup()).y > center.y
    } else {
      camera.is_turned and not is_inside
    }

    plates.push(Plate { center: if is_over { center - offset } else { center + offset }, half })
  }

  // There's no dust inside a tee orbit.
  if not is_inside {
    for index in 0..plates.size { plates[index] = off_dust(camera, hole, plates, index) }
  }

  plates
}

fn clearance(camera: Camera, rock: Rock) -> F64 { rock.tee_radius() * camera.scale + margin }

// A name that's on dust goes round its orbit to the nearest clear place, and stays put if there's
// none. It keeps off a cloud's glow too, if it can.
fn off_dust(camera: Camera, hole: Hole, plates: [Plate], index: Int) -> Plate {
  (usual, rock) = (plates[index], hole.rocks[index])
  start = (usual.center - camera.place(rock.center)).angle()
  for spread in [1.15, 1.0] {
    if not is_on_dust(camera, hole, usual, spread) { return usual }
    for turn in 1..=36 {
      for side in [1.0, -1.0] {
        plate = beside(camera, rock, usual.half, start + side * pi * F64(turn) / 36.0)
        if is_on_dust(camera, hole, plate, spread) { continue }
        if is_in_the_open(camera, hole, plate) and not meets_another(plate, plates, index) {
          return plate
        }
      }
    }
  }

  usual
}

// The nearest place outside a rock's orbit, in this direction.
fn beside(camera: Camera, rock: Rock, half: Vector, angle: F64) -> Plate {
  (center, least) = (camera.place(rock.center), clearance(camera, rock))
  var plate = Plate { center: center + Vector.polar(least, angle), half }
  while plate.distance_to(center) < least { plate.center += Vector.polar(0.5, angle) }
  plate
}

// Each cloud is taken to be `spread` times as wide as the circle in which it slows the ball.
fn is_on_dust(camera: Camera, hole: Hole, plate: Plate, spread: F64) -> Bool {
  hole.clouds.any(
    cloud => plate.distance_to(camera.place(cloud.center)) < spread * cloud.radius * camera.scale
  )
}

// Whether it's all in the picture, and clear of the flag and of every tee orbit.
fn is_in_the_open(camera: Camera, hole: Hole, plate: Plate) -> Bool {
  plate.is_within(camera.size)
    and asteroid.pennant(camera, hole).all(corner => plate.distance_to(corner) >= margin)
    and hole.rocks.all(
      rock => plate.distance_to(camera.place(rock.center)) >= clearance(camera, rock)
    )
}

fn meets_another(plate: Plate, plates: [Plate], own: Int) -> Bool {
  for index, other in plates {
    if index != own and plate.overlaps(other) { return true }
  }

  false
}
