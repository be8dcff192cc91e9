// Draws the rocks, which are all lit from the top left, and the green with its flag.
import browser
import math { tau }
import random { Rng }
import ../rules/ball { cup_radius }
import ../rules/hole { Hole, Rock }
import ../rules/vector { Vector }
import ./camera { Camera }
import ./shapes { Pen }

const toward_sun = Vector { x: -0.6, y: -0.8 }
const corner_count = 22

pub fn draw_rock(pen: Pen, camera: Camera, rock: Rock, edit rng: Rng) {
  (center, radius) = (camera.place(rock.center), rock.radius * camera.scale)
  hue = [18, 32, 225, 265, 350][rng.below(5)]

  // The ball rolls on a true circle, so the lumps have to be small.
  corners = List.filled_by(
    corner_count,
    i => center
      + Vector.polar(radius * (0.95 + 0.09 * rng.float()), tau * F64(i) / F64(corner_count)),
  )
  pen.save()
  shapes.polygon(pen, corners, "hsl({hue} 20% 64%)")
  pen.clip()
  for i in 0..8 {
    // Stepping by the golden angle keeps the craters apart.
    at = center + Vector.polar(radius * ((F64(i) + 0.6) / 8.0).sqrt(), 2.4 * F64(i) + rock.radius)
    size = radius * (0.08 + 0.16 * rng.float())
    shapes.disc(pen, at - toward_sun * (0.16 * size), size, "hsl({hue} 26% 77%)")
    shapes.disc(pen, at, size, "hsl({hue} 18% 42%)")
    shapes.disc(pen, at - toward_sun * (0.18 * size), 0.8 * size, "hsl({hue} 18% 54%)")
  }

  shade(pen, center, radius)
  pen.restore()
}

pub fn draw_green(pen: Pen, camera: Camera, hole: Hole) {
  (center, radius) = (camera.place(hole.green().center), hole.green().radius * camera.scale)
  pen.save()
  shapes.disc(pen, center, radius, "#68cf6e")
  pen.clip()
  for stripe in -2..=2 {
    (middle, along) =
      (center + toward_sun * (0.48 * radius * F64(stripe)), toward_sun.turned() * radius)
    shapes.line(pen, [middle - along, middle + along], "#83e082", width: 0.24 * radius)
  }

  shade(pen, center, radius)
  shapes.disc(pen, camera.place(hole.cup()), cup_radius * camera.scale, "#06141a")
  shapes.ring(pen, camera.place(hole.cup()), cup_radius * camera.scale, "#eafbe6", width: 1.5)
  pen.restore()
  draw_flag(pen, camera, hole, "#f4f1e6")
}

fn shade(pen: Pen, center: Vector, radius: F64) {
  shapes.glow(pen, center + toward_sun * (0.55 * radius), 1.65 * radius, "#fff4d818", "#070b22b8")
}

// The corners of the flag's cloth, starting at the top of its pole.
pub fn pennant(camera: Camera, hole: Hole) -> List<Vector> {
  foot = camera.place(hole.cup())
  pole = (foot - camera.place(hole.green().center)).with_length(max(22.0 * camera.scale, 14.0))
  [foot + pole, foot + pole * 0.76 + pole.turned() * 0.62, foot + pole * 0.52]
}

pub fn draw_flag(pen: Pen, camera: Camera, hole: Hole, pole_color: Str) {
  (foot, corners) = (camera.place(hole.cup()), pennant(camera, hole))
  shapes.polygon(pen, corners, "#ff5d52")
  shapes.line(pen, [foot, corners[0]], pole_color, width: max(1.2 * camera.scale, 1.2))
}
