// Draws a rival's ball as a little ghost, and the marks that it leaves.
import browser
import math { pi }
import ../rules/arc { Arc }
import ../rules/vector { Vector }
import ./camera { Camera }
import ./shapes { Pen }

const faint = "#cdb8ff90"

// It has a round head, a ragged hem and two eyes, so that it's told from a ball by more than color.
pub fn draw_ghost(pen: Pen, camera: Camera, position: Vector) {
  (center, radius) = (camera.place(position), (6.0 * camera.scale).clamp(6.0, 10.0))
  head = List.filled_by(13, i => Vector.polar(1.0, pi + pi * F64(i) / 12.0))
  hem = List.filled_by(7, i => Vector { x: 1.0 - F64(i) / 3.0, y: [1.2, 0.8][i % 2] })
  shapes.polygon(pen, (head + hem).map(point => center + point * radius), faint)
  for side in [-0.4, 0.4] {
    shapes.disc(pen, center + Vector { x: side, y: -0.3 } * radius, 0.18 * radius, "#141033b0")
  }
}

// Each stroke has a dot where it was taken, and its number at the matching one of `places`.
pub fn draw_marks(pen: Pen, camera: Camera, arcs: [Arc], places: [Vector]) {
  for index, arc in arcs {
    (spot, place) = (camera.place(arc.start.position), places[index])
    shapes.line(pen, [spot, place + (spot - place).with_length(6.0)], "#cdb8ff50")
    shapes.disc(pen, spot, 2.0, faint)
    shapes.disc(pen, place, 6.0, "#4b3f86b0")
    shapes.label(pen, "{index + 1}", place + Vector { y: 0.5 }, "#e4d9ffd0", size: 8.5)
  }
}
