import ./course
import ./hole { Cloud }
import ./samples { at, lone_rock, two_rocks }
import ./vector { Vector }

test "the score counts presses, and the ball then follows its preview" (waits: List<u8>) {
  var play = Play(Hole { ..two_rocks(), clouds: [Cloud { center: at(90.0, 60.0), radius: 30.0 }] })
  var presses = 0
  for ticks in waits {
    play.wait(ticks)
    if not play.is_holed() { presses += 1 }
    play.press()
  }

  for expected in play.preview().path {
    expect play.ball == expected
    play.advance()
  }

  expect play.strokes() == presses
}

test "the preview of a press is the preview after that press" {
  var play = Play(two_rocks())
  promised = play.preview_of_press()
  play.press()
  expect play.preview() == promised
}

test "an arc keeps one lap, however long the ball circles" {
  var play = Play(lone_rock())
  play.press()
  lap = play.preview().path.map(ball => ball.position)
  play.wait(3000)
  expect play.arcs[0].pieces == [lap] and play.arcs[0].events.is_empty()
}

test "an arc that goes out of bounds ends at the rim, and costs nothing more" {
  var play = Play(lone_rock())
  for _ in 0..3 { play.press() }
  play.wait(900)
  expect play.strokes() == 3 and play.preview().is_steady()
  expect play.arcs[2].events == [:lost]
  track = play.arcs[2].pieces[0]
  expect 170.0 <= track[track.size - 1].length() < 172.0
}

test "an arc lists what happened to the ball, in order" {
  cloud = Cloud { center: at(210.0, 0.0), radius: 38.0 }
  var play = Play {
    hole: Hole { ..two_rocks(), clouds: [cloud], cup_angle: 3.3 },
    ball: Ball { position: at(140.0, -1.0), velocity: at(60.0, 0.0) },
  }

  play.press()
  play.wait(600)
  expect play.arcs[0].events == [:handed(1), :dusted, :landed(1), :holed]

  play.press()
  expect play.strokes() == 1
}

// This orbit turns very slowly, and after many laps it grazes a cloud and comes down.
test "an arc has all of the ball's flight but the repeated laps, even if it's disturbed late" {
  var play = Play(course.lay_out(1, 3))
  play.wait(71)
  play.press()
  lap_size = play.preview().path.size
  var flown = List<Vector>(), before_dust: Int? = none
  while play.ball.motion is not :rising(_) {
    if play.ball.is_dusty and before_dust is none { before_dust = flown.size - 1 }
    flown.push(play.ball.position)
    play.advance()
  }

  play.wait(600)
  resumed = before_dust else panic("it met no dust")
  expect resumed > 2 * lap_size
  expect play.arcs[0].pieces == [flown[..lap_size], flown[resumed..]]
}
