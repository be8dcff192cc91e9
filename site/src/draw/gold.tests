import ../rules/ball { step, teed_up }
import ../rules/course
import ../rules/samples { at }

// The room that a hole has on a laptop, on two phones, and on one that's on its side.
const laptop = at(1280.0, 638.0)
const pictures = [laptop, at(390.0, 523.0), at(340.0, 293.0), at(800.0, 217.0)]

// The boxes round the two lines, from the middle of the words, in a font where they're this wide.
fn words_of(width: F64) -> List<Plate> {
  [
    Plate { center: at(0.0, -7.0), half: at(width / 2.0, 6.0) },
    Plate { center: at(0.0, 6.0), half: at(0.42 * width, 5.0) },
  ]
}

// The advice for a ball that has had one press, so many ticks after it was teed up.
fn advice_after(hole: Hole, tee: Int, press: Int) -> Advice? {
  var ball = teed_up(hole, tee)
  for _ in 0..press { ball = step(hole, ball) }
  caddie.advise(hole, ball.kicked())
}

// Points all along both edges of the gold, and across it.
fn points_on_gold(camera: Camera, advice: Advice) -> List<Vector> {
  width = (10.0 * camera.scale).clamp(9.0, 16.0)
  var points = List<Vector>()
  for i in 1..advice.stretch.size {
    from = camera.place(advice.stretch[i - 1].position)
    piece = camera.place(advice.stretch[i].position) - from
    for along in [0.0, 0.5, 1.0] {
      for across in [-0.5, -0.25, 0.0, 0.25, 0.5] {
        points.push(from + piece * along + piece.turned().with_length(across * width))
      }
    }
  }

  points
}

// How far the words would be from the nearest of the points, with their middle at `place`.
fn gap(words: [Plate], place: Vector, points: [Vector]) -> F64 {
  var least = F64.infinity()
  for point in points {
    for box in words {
      offset = point - place - box.center
      outside = at(max(offset.x.abs() - box.half.x, 0.0), max(offset.y.abs() - box.half.y, 0.0))
      least = min(least, outside.length())
    }
  }

  least
}

fn are_whole(words: [Plate], place: Vector, size: Vector) -> Bool {
  words.all(box => {
    (low, high) = (place + box.center - box.half, place + box.center + box.half)
    0.0 <= low.x and high.x <= size.x and 0.0 <= low.y and high.y <= size.y
  })
}

// Where the words go if nothing is in their way, which is beyond the middle of the gold.
fn usual_place(camera: Camera, hole: Hole, advice: Advice, room: F64) -> Vector {
  width = (10.0 * camera.scale).clamp(9.0, 16.0)
  middle = camera.place(advice.stretch[advice.stretch.size / 2].position)
  angle = (middle - camera.place(hole.rocks[advice.stretch[0].rock].center)).angle()
  middle + at((width + 52.0 + room) * angle.cos(), (width + 22.0 + room) * angle.sin())
}

test "the words are whole, near the gold and not on it, and move only if they have to" {
  set_time_limit(5m)
  var moves = 0, stays = 0
  for (seed, number) in [(1, 1), (20270112, 1), (20270120, 1), (21, 1), (2, 1), (1, 2), (1, 6)] {
    hole = course.lay_out(seed, number)
    for press in 0..200 by 7 {
      advice = advice_after(hole, press % hole.rocks.size, press) else continue
      for size in pictures {
        camera = Camera(hole, size)
        gold = points_on_gold(camera, advice)
        for (width, room) in [(72.0, 0.0), (90.0, 0.0), (100.0, 0.0), (90.0, 14.0)] {
          words = words_of(width)
          place = place_words(camera, hole, advice, words, room)
          expect are_whole(words, place, size) and 0.0 < gap(words, place, gold) < 32.0 + room

          usual = usual_place(camera, hole, advice, room)
          if place.distance_to(usual) < 1e-6 {
            stays += 1
          } else {
            moves += 1

            // The points on the gold are up to a pixel apart.
            expect not are_whole(words, usual, size) or gap(words, usual, gold) < 1.0
          }
        }
      }
    }
  }

  expect moves > 50 and stays > 1000
}

test "on a laptop, course 21's words after a press at 54 lie beyond the gold, to the pixel" {
  hole = course.lay_out(21, 1)
  advice = advice_after(hole, 0, 54) else panic("there's no advice")
  expect 54 + advice.wait == 306 and 54 + advice.wait + advice.stretch.size - 1 == 408
  place = place_words(Camera(hole, laptop), hole, advice, words_of(90.0), 0.0)
  expect place.distance_to(at(315.2, 184.6)) < 0.1
}
