// Draws the caddie's stretch of the orbit, and the words beside it. All lengths are in CSS pixels.
import browser
import math { tau }
import ../rules/caddie { Advice }
import ../rules/hole { Hole, Rock }
import ../rules/vector { Vector }
import ./camera { Camera }
import ./plate { Plate }
import ./shapes { Pen }

// Each line of the words, and how far it is below their middle.
const lines = [("Tap when the", -7.0), ("ball is here", 7.0)]
const letter_size = 12.0

// How far the middle of the words usually is beyond the gold. They're wider than they're tall, so
// they need more room beside it than over or under it.
const usual_gap_beside = 52.0
const usual_gap_over = 22.0

// Words that have to move are tried on rings round their usual place, at so many points on each.
const between_rings = 2
const points_on_ring = 32

// How far words that have had to move keep from the edge, and from all that they keep off.
const margin = 2.0

// About how far they may be from the gold.
const reach = 12.0

// How many times as wide as the gold its glow is.
const glow = 1.7

fn width_of(camera: Camera) -> F64 { (10.0 * camera.scale).clamp(9.0, 16.0) }

fn stretch_of(camera: Camera, advice: Advice) -> List<Vector> {
  advice.stretch.map(ball => camera.place(ball.position))
}

pub fn draw(pen: Pen, camera: Camera, advice: Advice, words_place: Vector) {
  (stretch, width) = (stretch_of(camera, advice), width_of(camera))

  // Round ends would cover the ticks just beyond it, at which a press may go wrong.
  pen.save()
  pen.line_cap = :butt
  shapes.line(pen, stretch, "#ffc93c30", width: glow * width)
  shapes.line(pen, stretch, "#ffc93cc0", width: width)
  pen.restore()

  for (text, drop) in lines {
    shapes.label(pen, text, words_place + Vector { y: drop }, "#ffd76a", size: letter_size)
  }
}

// The box round each letter of the words, from their middle.
pub fn measure_letters(pen: Pen) -> List<Plate> {
  var letters = List<Plate>()
  for (text, drop) in lines {
    start = -shapes.label_width(pen, text, letter_size) / 2.0
    for index in 0..text.size {
      if text[index] == ' ' { continue }
      ink = pen.measure_text(text[index..=index])
      end = start + pen.measure_text(text[..=index]).width
      middle = Vector { x: end - ink.width / 2.0, y: drop }
      low = Vector { x: -ink.actual_bounding_box_left, y: -ink.actual_bounding_box_ascent }
      high = Vector { x: ink.actual_bounding_box_right, y: ink.actual_bounding_box_descent }
      letters.push(Plate { center: middle + (low + high) / 2.0, half: (high - low) / 2.0 })
    }
  }

  letters
}

// Where the middle of the words goes. That's beyond the gold, unless a letter would be cut off or
// on the gold there. They keep `room` more pixels away from it.
pub fn place_words(
  camera: Camera,
  hole: Hole,
  advice: Advice,
  letters: [Plate],
  room: F64,
) -> Vector {
  (stretch, rock) = (stretch_of(camera, advice), hole.rocks[advice.stretch[0].rock])
  usual = beyond_gold(camera, rock, stretch, room)
  placed = letters.map(letter => Plate { ..letter, center: usual + letter.center })
  width = width_of(camera)
  if placed.all(letter => letter.is_within(camera.size) and not letter.touches(stretch, width)) {
    return usual
  }

  // There's no clear place if the picture is hardly bigger than the words.
  words = Plate { center: usual, half: half_size_of(letters) }
  nearest_clear_place(camera, rock, stretch, words, room) else (camera.size / 2.0)
}

// The place beyond the middle of the gold, as seen from its rock.
fn beyond_gold(camera: Camera, rock: Rock, stretch: [Vector], room: F64) -> Vector {
  (middle, width) = (stretch[stretch.size / 2], width_of(camera))
  away = (middle - camera.place(rock.center)).with_length(1.0)
  offset = Vector { x: away.x * (width + usual_gap_beside), y: away.y * (width + usual_gap_over) }
  middle + offset + away * room
}

// Half the width and height of a box that holds all the letters, and their margin.
fn half_size_of(letters: [Plate]) -> Vector {
  var x = 0.0, y = 0.0
  for letter in letters {
    x = max(x, letter.center.x.abs() + letter.half.x + margin)
    y = max(y, letter.center.y.abs() + letter.half.y + margin)
  }

  Vector { x, y }
}

// Looks further and further round the words for a place where they're in the picture and by the
// gold, and clear of its glow and its rock.
fn nearest_clear_place(
  camera: Camera,
  rock: Rock,
  stretch: [Vector],
  words: Plate,
  room: F64,
) -> Vector? {
  width = width_of(camera)
  for distance in 0..camera.size.length().to_int_clamped(0, 10_000) by between_rings {
    for turn in 0..points_on_ring {
      angle = tau * F64(turn) / F64(points_on_ring)
      moved = Plate { ..words, center: words.center + Vector.polar(F64(distance), angle) }
      if moved.is_within(camera.size)
          and moved.distance_to(camera.place(rock.center)) > rock.radius * camera.scale
          and stretch.any(point => moved.distance_to(point) < width + reach + room)
          and not moved.touches(stretch, glow * width + 2.0 * room) {
        return moved.center
      }
    }
  }

  none
}
