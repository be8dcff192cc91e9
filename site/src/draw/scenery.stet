// Draws the parts of a hole that never move: the stars, the zones, the dust and the rocks.
import browser
import math { tau }
import random { Rng }
import ../rules/boundary
import ../rules/hole { Cloud, Hole }
import ../rules/vector { Vector }
import ./asteroid
import ./camera { Camera }
import ./names
import ./shapes { Pen }

const stripe_count = 5

pub fn draw(pen: Pen, camera: Camera, hole: Hole) {
  draw_stars(pen, camera.size)
  for index in 0..hole.rocks.size { draw_zone(pen, camera, hole, index) }
  for index in 1..hole.rocks.size { draw_gate(pen, camera, hole, index) }

  var rng = random.new(hole.cup_angle.bits())
  for cloud in hole.clouds { draw_cloud(pen, camera, cloud, edit rng) }
  for rock in hole.rocks[..hole.green_index()] { asteroid.draw_rock(pen, camera, rock, edit rng) }
  asteroid.draw_green(pen, camera, hole)
  names.draw(pen, camera, hole, "#d5e8dfc0")
}

fn draw_stars(pen: Pen, size: Vector) {
  var rng = random.new(1)
  for _ in 0..(size.x * size.y / 2600.0).to_int_clamped(0, 2000) {
    at = Vector { x: size.x * rng.float(), y: size.y * rng.float() }
    brightness = rng.float().powi(4)
    hue = if rng.chance(0.3) { 35 } else { 215 }
    shapes.disc(pen, at, 0.5 + brightness, "hsl({hue} 90% 88% / {0.25 + 0.7 * brightness})")
  }
}

// A zone is a piece of fairway, mown in rings.
fn draw_zone(pen: Pen, camera: Camera, hole: Hole, index: Int) {
  rock = hole.rocks[index]
  (center, reach) = (camera.place(rock.center), rock.reach * camera.scale)
  outline = camera.place_all(boundary.outline(hole, index))
  pen.save()
  shapes.trace_line(pen, outline)
  pen.clip()
  shapes.glow(pen, center, reach, "#15594cf8", "#0b2f35e0")
  stripe = reach / F64(2 * stripe_count)
  for i in 0..stripe_count {
    shapes.ring(pen, center, stripe * (2.0 * F64(i) + 1.5), "#8dffc009", width: stripe)
  }

  pen.restore()
  shapes.border(pen, outline, "#3d8577", width: 1.5)
}

fn draw_gate(pen: Pen, camera: Camera, hole: Hole, index: Int) {
  (one, other) = boundary.gate(hole.rocks[index - 1], hole.rocks[index])
  for post in camera.place_all([one, other]) {
    shapes.glow(pen, post, 13.0, "#9ff5d070", "#9ff5d000")
    shapes.disc(pen, post, 3.0, "#c9fbe6")
  }
}

// A cloud slows the ball within a true circle, and only its faintest wisps stray beyond that.
fn draw_cloud(pen: Pen, camera: Camera, cloud: Cloud, edit rng: Rng) {
  (center, radius) = (camera.place(cloud.center), cloud.radius * camera.scale)
  shapes.glow(pen, center, 1.15 * radius, "#e9b56a90", "#e9b56a00")
  for _ in 0..44 {
    puff = center + Vector.polar(radius * 0.9 * rng.float().sqrt(), tau * rng.float())
    shapes.glow(pen, puff, radius * (0.25 + 0.3 * rng.float()), "#f5c27a38", "#f5c27a00")
  }

  for _ in 0..(cloud.radius * cloud.radius * 0.6).to_int_clamped(0, 2000) {
    distance = radius * (rng.float().sqrt() + 0.08 * rng.normal())
    grain = center + Vector.polar(distance, tau * rng.float())
    size = (0.25 + 0.65 * rng.float().powi(3)) * camera.scale.sqrt()
    shapes.disc(pen, grain, size, "hsl(38 80% {58.0 + 30.0 * rng.float()}% / 0.9)")
  }
}
