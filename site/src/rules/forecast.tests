import math { tau }
import ./ball { teed_up }
import ./course
import ./hole { Cloud }
import ./samples { at, lone_rock, two_rocks }

// A circle of radius 50 at 96 m/s takes 3.272 seconds, which is 196.3 ticks.
test "the forecast of a tee orbit is one lap" {
  forecast = Forecast(lone_rock(), teed_up(lone_rock(), 0))
  expect forecast.ending == :orbiting(0) and forecast.is_steady()
  expect forecast.path.size == 1 + 197
}

test "a steady orbit has the heights that Kepler gives it" {
  hole = lone_rock()
  (near, far) =
    Forecast(hole, teed_up(hole, 0).kicked()).heights(hole) else panic("it isn't steady")
  expect (near - 26.0).abs() < 0.1 and (far - 62.17).abs() < 0.1
}

test "a forecast ends where the ball goes out of bounds" {
  forecast = Forecast(two_rocks(), Ball { position: at(-100.0, 0.0), velocity: at(-120.0, 0.0) })
  expect forecast.ending == :lost and not forecast.is_steady()
  expect -172.0 < forecast.last().position.x <= -170.0
}

test "a forecast follows the ball through a gate, and to the ground or into the cup" {
  (cup_angle, ending) = each((0.0, Ending.landing(1)), (3.3, Ending.holed))
  hole = Hole { ..two_rocks(), cup_angle }
  expect Forecast(hole, Ball { position: at(140.0, -1.0), velocity: at(60.0, 0.0) }).ending
    == ending
}

test "an orbit through dust isn't steady, and is followed to its end" {
  hole = Hole { ..two_rocks(), clouds: [Cloud { center: at(0.0, 90.0), radius: 34.0 }] }
  forecast = Forecast(hole, teed_up(hole, 0).kicked())
  expect forecast.ending == :landing(0) and forecast.heights(hole) is none
}

// Presses count while the game is paused, so a player can give the ball any speed.
test "a ball that's kicked 154 times at once isn't said to orbit the rock that it flashes past" {
  hole = course.lay_out(1, 1)
  var ball = Forecast(hole, teed_up(hole, 0)).path[108]
  for _ in 0..154 { ball = ball.kicked() }
  expect Forecast(hole, ball).ending == :lost
}

test "a ball that's far too fast to orbit is never said to" {
  for speed in 500..6000 by 37 {
    for miss in 1..60 by 4 {
      ball = Ball { position: at(-160.0, F64(miss)), velocity: at(F64(speed), 0.0) }
      expect Forecast(lone_rock(), ball).ending is not :orbiting(_)
    }
  }
}

test "a ball that's still going from rock to rock is followed for 30 seconds" {
  hole = course.lay_out(1, 1)
  forecast = Forecast(hole, Forecast(hole, teed_up(hole, 0)).path[90].kicked().kicked())
  expect forecast.ending == :wandering and forecast.path.size == 1 + 1800
}

// The true angle round its last rock that a path sweeps after its last gate or dust, in turns.
fn final_turns(hole: Hole, path: [Ball]) -> F64 {
  rock = path[path.size - 1].rock
  center = hole.rocks[rock].center
  var angle = 0.0
  for tick in reverse 1..path.size {
    if path[tick].is_dusty or path[tick - 1].rock != rock { break }
    (from, to) = (path[tick - 1].position - center, path[tick].position - center)
    angle += from.cross(to).atan2(from.dot(to))
  }

  angle.abs() / tau
}

test "a forecast that ends in an orbit goes once round it, whatever came before" {
  set_time_limit(120s)
  hole = course.lay_out(1, 3)
  tee_orbit = Forecast(hole, teed_up(hole, 0)).path
  var steady = 0, disturbed = 0
  for first in 0..tee_orbit.size by 2 {
    flight = Forecast(hole, tee_orbit[first].kicked()).path
    for second in 0..flight.size by 10 {
      forecast = Forecast(hole, flight[second].kicked())
      if forecast.ending is not :orbiting(_) { continue }
      expect 0.995 < final_turns(hole, forecast.path) < 1.02
      if forecast.is_steady() { steady += 1 } else { disturbed += 1 }
    }
  }

  expect steady > 0 and disturbed > 0
}
