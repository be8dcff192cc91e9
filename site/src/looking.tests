// Reads pictures back, a pixel at a time.
import codec
import test_tabs { BoundingBox, BrowserTab, TestColor, css, wait }
import ./draw/camera { Camera }
import ./opening { Screen, open_course, with_saved }
import ./rules/ball { Ball }
import ./rules/course { HoleNumber }
import ./rules/play { Play }
import ./rules/samples { finished_holes }
import ./rules/vector { Vector }

// Opens course 1 at this moment of a hole, and pauses it. The screen is so sharp that a pixel in
// the middle of even the thinnest line has just that line's color.
pub fn open_paused(number: HoleNumber, play: Play, screen: Screen = :laptop) -> BrowserTab {
  tab = with_saved(open_course(), finished_holes(number - 1) + [play])
  tab.resize(screen.width, screen.height, pixel_ratio: 3.0)
  tab.press("p")
  wait(200ms)
  tab
}

// A canvas that has a hole on it. It's drawn at a whole number of pixels, and stretched to its box.
pub data Canvas { tab: BrowserTab, target: Text, box: BoundingBox, camera: Camera }

pub fn Canvas.new(tab: BrowserTab, selector: Str, play: Play) -> Canvas {
  box = tab.bounding_box(css(selector))
  camera = Camera(play.hole, Vector { x: box.width.round(), y: box.height.round() })
  Canvas { tab, target: css(selector), box, camera }
}

// The color at a point of the hole.
pub fn Canvas.color_at(self, point: Vector) -> TestColor {
  at = @camera.place(point)
  @tab.color_at(@target, at.x * @box.width / @camera.size.x, at.y * @box.height / @camera.size.y)
}

// A color as CSS writes it, with its opacity only if it's less than full.
pub fn hex(color: TestColor) -> Text {
  opacity = if color.a == 255 { "" } else { color.a.hex(2) }
  "#{color.r.hex(2)}{color.g.hex(2)}{color.b.hex(2)}{opacity}"
}

// Whether a point is drawn more than so many pixels from each of the others.
pub fn is_clear(camera: Camera, point: Vector, others: [Vector], pixels: F64) -> Bool {
  others.all(other => other.distance_to(point) * camera.scale > pixels)
}

// The ball at each tick until it stops, drops or is lost, or for 30 seconds. This plays the hole,
// and doesn't ask for a preview.
pub fn left_alone(take play: Play) -> List<Ball> {
  var path: List<Ball> = [play.ball]
  while path.size <= 1800 and not play.is_holed() {
    play.advance()
    if play.ball.motion == :rising(0) { break }
    path.push(play.ball)
  }

  path
}

// A point that a chart should have in this ink. Strokes and pieces are counted from 0.
pub data Mark { stroke: Int, piece: Int, point: Vector, ink: Text }

const inks: List<Text> = ["#c7372f", "#1d62b8", "#b25e00", "#7a3fb0", "#0b7a75", "#b8327f"]

// The ink that a color is, or else the color itself. Where an arc runs over itself, the canvas's
// blending may round each part of the ink by a step or two.
pub fn ink_in(color: TestColor) -> Text {
  for ink in inks {
    parts = codec.from_hex(ink[1..]) else panic("an ink isn't in hex")
    errors = [color.r - parts[0], color.g - parts[1], color.b - parts[2], color.a - 255]
    if errors.all(error => error.abs() <= 2) { return ink }
  }

  hex(color)
}

// Some points along each piece of each arc, from among those that no later arc or number covers.
pub fn marks(camera: Camera, play: Play) -> List<Mark> {
  var numbers = List<Vector>()
  for arc in play.arcs {
    outward = arc.start.position - play.hole.rocks[arc.start.rock].center
    for pixels in 0..=40 by 4 {
      numbers.push(arc.start.position + outward.with_length(F64(pixels) / camera.scale))
    }
  }

  var found = List<Mark>(), later = List<Vector>()
  for stroke, arc in reverse play.arcs {
    for piece, track in arc.pieces {
      showing = track
        .filter(point => is_clear(camera, point, numbers, 12.0))
        .filter(point => is_clear(camera, point, later, 3.0))
      for stretch in showing.chunks(showing.size / 8 + 1) {
        point = stretch[stretch.size - 1]
        found.push(Mark { stroke, piece, point, ink: inks[stroke % inks.size] })
      }
    }

    for track in arc.pieces { later.extend(track) }
  }

  found
}
