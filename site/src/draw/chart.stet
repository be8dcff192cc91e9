// Draws a hole in ink for a card, with the arc of every stroke.
import math { pi }
import ../rules/arc { Arc }
import ../rules/boundary
import ../rules/hole { Hole }
import ../rules/play { Play }
import ../rules/vector { Vector }
import ./asteroid
import ./camera { Camera }
import ./shapes { Pen }

pub const paper = "#f7f1e1"
pub const ink = "#26352f"

const rival_ink = "#cbc3df"

const inks: List<Literal> = ["#c7372f", "#1d62b8", "#b25e00", "#7a3fb0", "#0b7a75", "#b8327f"]

// Strokes are numbered from 1, and take the inks in turn.
pub fn ink_of(stroke: Int) -> Literal { inks[(stroke - 1) % inks.size] }

pub fn draw(pen: Pen, size: Vector, play: Play, rival_arcs: [Arc] = []) {
  camera = Camera(play.hole, size)
  draw_ground(pen, camera, play.hole)

  // These are wider than the player's, so they still show where both balls went the same way.
  for arc in rival_arcs {
    for piece in arc.pieces {
      shapes.line(pen, camera.place_all(piece), rival_ink, width: 3.5 + 2.5 * camera.scale)
    }
  }

  for index, arc in play.arcs {
    for piece in arc.pieces {
      shapes.line(pen, camera.place_all(piece), ink_of(index + 1), width: 1.0 + 1.5 * camera.scale)
    }
  }

  draw_numbers(pen, camera, play)
}

fn draw_ground(pen: Pen, camera: Camera, hole: Hole) {
  for index in 0..hole.rocks.size {
    outline = camera.place_all(boundary.outline(hole, index))
    shapes.polygon(pen, outline, "#e2e8cb")
    shapes.border(pen, outline, "#a9b894")
  }

  for cloud in hole.clouds {
    shapes.disc(pen, camera.place(cloud.center), cloud.radius * camera.scale, "#ecd29b")
  }

  for index, rock in hole.rocks {
    center = camera.place(rock.center)
    color = if index == hole.green_index() { "#6cb46a" } else { "#8d9189" }
    shapes.ring(pen, center, rock.tee_radius() * camera.scale, "#c2cdac")
    shapes.disc(pen, center, rock.radius * camera.scale, color)
    below = center + Vector { y: 0.8 * rock.reach * camera.scale }
    if camera.scale > 0.35 { shapes.label(pen, rock.name, below, "#66765c", size: 10.0) }
  }

  asteroid.draw_flag(pen, camera, hole, ink)
}

fn draw_numbers(pen: Pen, camera: Camera, play: Play) {
  (radius, places) = (number_radius(camera), place_numbers(camera, play))
  for index, arc in play.arcs {
    spot = camera.place(arc.start.position)
    shapes.line(pen, [spot, places[index]], ink_of(index + 1))
    shapes.disc(pen, spot, 0.35 * radius, ink_of(index + 1))
  }

  for index, place in places {
    shapes.disc(pen, place, radius, ink_of(index + 1))
    shapes.label(pen, "{index + 1}", place + Vector { y: 0.5 }, paper, size: 1.25 * radius)
  }
}

fn number_radius(camera: Camera) -> F64 { (14.0 * camera.scale).clamp(6.0, 10.0) }

pub fn place_numbers(camera: Camera, play: Play) -> List<Vector> {
  var places = List<Vector>()
  for arc in play.arcs {
    spot = camera.place(arc.start.position)
    outward = (spot - camera.place(play.hole.rocks[arc.start.rock].center)).angle()
    places.push(clear_place(camera, kept_inside(camera, spot), outward, places))
  }

  places
}

// Strokes are often taken at the same spot, so a number is moved outward until it's clear. If it
// meets the edge first, it's tried further and further to each side. On a full chart, it stays put.
fn clear_place(camera: Camera, spot: Vector, outward: F64, taken: [Vector]) -> Vector {
  radius = number_radius(camera)
  for turn in 0..=12 {
    for side in [1.0, -1.0] {
      way = Vector.polar(radius, outward + side * pi * F64(turn) / 12.0)
      var place = spot + way * 1.6
      while kept_inside(camera, place) == place {
        if taken.all(other => other.distance_to(place) >= 2.1 * radius) { return place }
        place += way * 0.55
      }
    }
  }

  spot
}

// The nearest place at which a whole number shows.
fn kept_inside(camera: Camera, place: Vector) -> Vector {
  radius = number_radius(camera)
  Vector {
    x: max(min(place.x, camera.size.x - radius), radius),
    y: max(min(place.y, camera.size.y - radius), radius),
  }
}
