import ./ball { teed_up }
import ./course
import ./hole { Cloud }
import ./samples { at, lone_rock, two_rocks }

// A circle of radius 50 at 96 m/s takes 3.272 seconds, which is 196.3 ticks.
test "the forecast of a tee orbit is one lap" {
  forecast = Forecast(lone_rock(), teed_up(lone_rock(), 0))
  expect forecast.ending == :orbiting(0) and forecast.is_steady()
  expect forecast.path.size == 1 + 197
}

test "a steady orbit has the heights that Kepler gives it" {
  hole = lone_rock()
  (near, far) =
    Forecast(hole, teed_up(hole, 0).kicked()).heights(hole) else panic("it isn't steady")
  expect (near - 26.0).abs() < 0.1 and (far - 62.17).abs() < 0.1
}

test "a forecast ends where the ball goes out of bounds" {
  forecast = Forecast(two_rocks(), Ball { position: at(-100.0, 0.0), velocity: at(-120.0, 0.0) })
  expect forecast.ending == :lost and not forecast.is_steady()
  expect -172.0 < forecast.last().position.x <= -170.0
}

test "a forecast follows the ball through a gate, and to the ground or into the cup" {
  (cup_angle, ending) = each((0.0, Ending.landing(1)), (3.3, Ending.holed))
  hole = Hole { ..two_rocks(), cup_angle }
  expect Forecast(hole, Ball { position: at(140.0, -1.0), velocity: at(60.0, 0.0) }).ending
    == ending
}

test "an orbit through dust isn't steady, and is followed to its end" {
  hole = Hole { ..two_rocks(), clouds: [Cloud { center: at(0.0, 90.0), radius: 34.0 }] }
  forecast = Forecast(hole, teed_up(hole, 0).kicked())
  expect forecast.ending == :landing(0) and forecast.heights(hole) is none
}

// Presses count while the game is paused, so a player can give the ball any speed.
test "a ball that's kicked 154 times at once isn't said to orbit the rock that it flashes past" {
  hole = course.lay_out(1, 1)
  var ball = Forecast(hole, teed_up(hole, 0)).path[108]
  for _ in 0..154 { ball = ball.kicked() }
  expect Forecast(hole, ball).ending == :lost
}

test "a ball that's far too fast to orbit is never said to" {
  for speed in 500..6000 by 37 {
    for miss in 1..60 by 4 {
      ball = Ball { position: at(-160.0, F64(miss)), velocity: at(F64(speed), 0.0) }
      expect Forecast(lone_rock(), ball).ending is not :orbiting(_)
    }
  }
}
