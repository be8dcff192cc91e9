// Draws the caddie's stretch of the orbit, and the words beside it. All lengths are in CSS pixels.
import browser
import ../rules/caddie { Advice }
import ../rules/hole { Hole }
import ../rules/vector { Vector }
import ./camera { Camera }
import ./shapes { Pen }

// Each line of the words, and how far it is below their middle.
const lines = [("Tap when the", -7.0), ("ball is here", 7.0)]

// How many times as wide as the gold its glow is.
const glow = 1.7

fn width_of(camera: Camera) -> F64 { (10.0 * camera.scale).clamp(9.0, 16.0) }

fn stretch_of(camera: Camera, advice: Advice) -> List<Vector> {
  advice.stretch.map(ball => camera.place(ball.position))
}

pub fn draw(pen: Pen, camera: Camera, advice: Advice, words_place: Vector) {
  (stretch, width) = (stretch_of(camera, advice), width_of(camera))

  // Round ends would cover the ticks just beyond it, at which a press may go wrong.
  pen.save()
  pen.line_cap = :butt
  shapes.line(pen, stretch, "#ffc93c30", width: glow * width)
  shapes.line(pen, stretch, "#ffc93cc0", width: width)
  pen.restore()

  for (text, drop) in lines {
    shapes.label(pen, text, words_place + Vector { y: drop }, "#ffd76a")
  }
}

// Where the middle of the words goes. They keep `room` more pixels away from the gold.
pub fn place_words(camera: Camera, hole: Hole, advice: Advice, room: F64) -> Vector {
  (stretch, width) = (stretch_of(camera, advice), width_of(camera))
  middle = stretch[stretch.size / 2]
  away = (middle - camera.place(hole.rocks[advice.stretch[0].rock].center)).with_length(1.0)
  middle + Vector { x: away.x * (width + 52.0), y: away.y * (width + 22.0) } + away * room
}
