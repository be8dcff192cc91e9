// Draws the caddie's stretch of the orbit, and the words beside it. All lengths are in CSS pixels.
import browser
import math { tau }
import ../rules/caddie { Advice }
import ../rules/hole { Hole }
import ../rules/vector { Vector }
import ./camera { Camera }
import ./names { Plate }
import ./shapes { Pen }

// Each line of the words, and how far it is below their middle.
const lines = [("Tap when the", -7.0), ("ball is here", 7.0)]
const letter_size = 12.0

// How far words that have had to move keep from the edge, and from all that they keep off.
const margin = 2.0

// About how far they may be from the gold.
const reach = 12.0

// How many times as wide as the gold its glow is.
const glow = 1.7

fn width_of(camera: Camera) -> F64 { (10.0 * camera.scale).clamp(9.0, 16.0) }

fn stretch_of(camera: Camera, advice: Advice) -> List<Vector> {
  advice.stretch.map(ball => camera.place(ball.position))
}

pub fn draw(pen: Pen, camera: Camera, advice: Advice, words_place: Vector) {
  (stretch, width) = (stretch_of(camera, advice), width_of(camera))

  // Round ends would cover the ticks just beyond it, at which a press may go wrong.
  pen.save()
  pen.line_cap = :butt
  shapes.line(pen, stretch, "#ffc93c30", width: glow * width)
  shapes.line(pen, stretch, "#ffc93cc0", width: width)
  pen.restore()

  for (text, drop) in lines {
    shapes.label(pen, text, words_place + Vector { y: drop }, "#ffd76a", size: letter_size)
  }
}

// The box round each letter of the words, from their middle.
pub fn measure_letters(pen: Pen) -> List<Plate> {
  var letters = List<Plate>()
  for (text, drop) in lines {
    start = -shapes.label_width(pen, text, letter_size) / 2.0
    for index in 0..text.size {
      if text[index] == ' ' { continue }
      ink = pen.measure_text(text[index..=index])
      end = start + pen.measure_text(text[..=index]).width
      middle = Vector { x: end - ink.width / 2.0, y: drop }
      low = Vector { x: -ink.actual_bounding_box_left, y: -ink.actual_bounding_box_ascent }
      high = Vector { x: ink.actual_bounding_box_right, y: ink.actual_bounding_box_descent }
      letters.push(Plate { center: middle + (low + high) / 2.0, half: (high - low) / 2.0 })
    }
  }

  letters
}

// Where the middle of the words goes. That's beyond the gold, unless a letter would be cut off or
// on the gold there. They keep `room` more pixels away from it.
pub fn place_words(
  camera: Camera,
  hole: Hole,
  advice: Advice,
  letters: [Plate],
  room: F64,
) -> Vector {
  (stretch, width) = (stretch_of(camera, advice), width_of(camera))
  (middle, rock) = (stretch[stretch.size / 2], hole.rocks[advice.stretch[0].rock])
  away = (middle - camera.place(rock.center)).with_length(1.0)
  usual = middle + Vector { x: away.x * (width + 52.0), y: away.y * (width + 22.0) } + away * room
  placed = letters.map(letter => Plate { ..letter, center: usual + letter.center })
  if placed.all(letter => letter.is_within(camera.size) and not touches(letter, stretch, width)) {
    return usual
  }

  // Assigning to a Vector's x or y, even once, slows the whole page's physics by about a third.
  var half = Vector {}
  for letter in letters {
    half = Vector {
      x: max(half.x, letter.center.x.abs() + letter.half.x + margin),
      y: max(half.y, letter.center.y.abs() + letter.half.y + margin),
    }
  }

  // This looks further and further round that place, and keeps off the glow and the rock too.
  for distance in 0..camera.size.length().to_int_clamped(0, 10_000) by 2 {
    for turn in 0..32 {
      plate = Plate { center: usual + Vector.polar(F64(distance), tau * F64(turn) / 32.0), half }
      if plate.is_within(camera.size)
          and plate.distance_to(camera.place(rock.center)) > rock.radius * camera.scale
          and stretch.any(point => plate.distance_to(point) < width + reach + room)
          and not touches(plate, stretch, glow * width + 2.0 * room) {
        return plate.center
      }
    }
  }

  // The picture is hardly bigger than the words.
  camera.size / 2.0
}

// Whether a box overlaps a line of this width, with square ends. Each piece of the line is a box
// too, and two boxes are apart just when there's a gap between them along a side of one.
fn touches(plate: Plate, line: [Vector], width: F64) -> Bool {
  for index in 1..line.size {
    along = (line[index] - line[index - 1]) / 2.0
    across = along.turned().with_length(width / 2.0)
    offset = line[index] - along - plate.center
    is_apart = [Vector { x: 1.0 }, Vector { y: 1.0 }, along, across].any(side => {
      plate_reach = plate.half.x * side.x.abs() + plate.half.y * side.y.abs()
      offset.dot(side).abs() > plate_reach + along.dot(side).abs() + across.dot(side).abs()
    })

    if not is_apart { return true }
  }

  false
}
