import random
import ../rules/course
import ../rules/hole { Cloud }
import ../rules/layout
import ../rules/samples { at, lone_rock }

// Points all over a plate, about a pixel apart.
fn points_on(plate: Plate) -> List<Vector> {
  var points = List<Vector>()
  for across in -24..=24 {
    for down in -5..=5 {
      points.push(
        plate.center + at(plate.half.x * F64(across) / 24.0, plate.half.y * F64(down) / 5.0)
      )
    }
  }

  points
}

fn touches(camera: Camera, plate: Plate, center: Vector, radius: F64) -> Bool {
  points_on(plate).any(point => point.distance_to(camera.place(center)) < radius * camera.scale)
}

fn widths_of(hole: Hole) -> List<F64> { hole.rocks.map(rock => 6.0 * F64(rock.name.size)) }

fn is_dusty(camera: Camera, hole: Hole, plate: Plate) -> Bool {
  hole.clouds.any(cloud => touches(camera, plate, cloud.center, cloud.radius))
}

fn is_on_orbit(camera: Camera, hole: Hole, plate: Plate) -> Bool {
  hole.rocks.any(
    rock => touches(camera, plate, rock.center, rock.tee_radius() + 3.0 / camera.scale)
  )
}

fn is_on_flag(camera: Camera, hole: Hole, plate: Plate) -> Bool {
  corners = asteroid.pennant(camera, hole) + [camera.place(hole.cup())]
  corners.any(corner => points_on(plate).any(point => point.distance_to(corner) < 2.0))
}

// The room that a hole has on a phone of 390 by 800.
const phone = at(390.0, 547.0)

test "on a phone, no name on course 1's last hole lies on dust, an orbit or the flag, in any font" {
  set_time_limit(120s)
  hole = course.lay_out(1, 6)
  camera = Camera(hole, phone)
  for stretch in [0.7, 0.85, 1.0, 1.15] {
    for plate in place(camera, hole, widths_of(hole).map(width => width * stretch), 9.0) {
      expect not is_dusty(camera, hole, plate)
      expect not is_on_orbit(camera, hole, plate) and not is_on_flag(camera, hole, plate)
    }
  }
}

test "on the dustiest holes, a name leaves dust for a clear place that's still by its rock" {
  set_time_limit(120s)
  size = each(phone, at(340.0, 390.0), at(800.0, 230.0))
  var rng = random.new(1), moves = 0
  for _ in 0..40 {
    hole = layout.propose(edit rng, 5, 8) else continue
    camera = Camera(hole, size)
    plates = place(camera, hole, widths_of(hole), 9.0)
    usual = place(camera, Hole { ..hole, clouds: [] }, widths_of(hole), 9.0)
    for index, plate in plates {
      expect not is_dusty(camera, hole, plate)
      if plate == usual[index] { continue }
      moves += 1
      rock = hole.rocks[index]
      expect touches(camera, plate, rock.center, rock.tee_radius() + 6.0 / camera.scale)
      expect not is_on_orbit(camera, hole, plate) and not is_on_flag(camera, hole, plate)
      expect plates.count(other => other.overlaps(plate)) == 1
      expect points_on(plate).all(point => 0.0 <= point.x <= size.x and 0.0 <= point.y <= size.y)
    }
  }

  expect moves > 20
}

test "a name stays where it is if dust is far from it, or if there's dust all round its rock" {
  ring =
    List.filled_by(8, i => Cloud { center: Vector.polar(90.0, pi * F64(i) / 4.0), radius: 34.0 })
  (bare, size) = (lone_rock(), at(200.0, 200.0))
  camera = Camera(bare, size)
  usual = place(camera, bare, [40.0], 9.0)
  for clouds in [ring, ring[6..7].list()] {
    hole = Hole { ..bare, clouds }
    expect place(camera, hole, [40.0], 9.0) == usual
    expect is_dusty(camera, hole, usual[0]) == (clouds.size == 8)
  }
}
