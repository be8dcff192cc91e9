import ./hole { Cloud }
import ./samples { at, lone_rock, two_rocks }

fn follow(hole: Hole, start: Ball, seconds: Int) -> List<Ball> {
  var path: List<Ball> = [start]
  for tick in 0..seconds * ticks_per_second { path.push(step(hole, path[tick])) }
  path
}

test "a teed ball keeps circling at the tee's height" {
  hole = lone_rock()
  for ball in follow(hole, teed_up(hole, 0), 60) {
    expect (ball.position.length() - 50.0).abs() < 0.1
  }
}

test "a kick adds 12 m/s in the direction that the ball was going" {
  ball = Ball { position: at(7.0, 9.0), velocity: at(-30.0, 40.0) }.kicked()
  expect ball.velocity.distance_to(at(-37.2, 49.6)) < 1e-9
}

// At 9/8 of a circular orbit's speed, Kepler puts the far side at 50 * 81 / 47 = 86.17 meters.
test "a kick raises the far side as far as Kepler says, and leaves the near side alone" {
  hole = lone_rock()
  heights = follow(hole, teed_up(hole, 0).kicked(), 12).map(ball => ball.position.y)
  expect heights.all(y => -50.1 < y < 86.3)
  expect heights.any(y => y > 86.1) and heights[60..].any(y => y < -49.9)
}

test "the pull changes sides at a gate" {
  hole = two_rocks()
  left = step(hole, Ball { position: at(149.0, 0.0), velocity: at(0.0, 10.0), rock: 1 })
  right = step(hole, Ball { position: at(151.0, 0.0), velocity: at(0.0, 10.0), rock: 0 })

  // Each rock alone gives 96 * 96 * 50 / (149 * 149) / 60 = 0.3459 m/s in a tick.
  expect left.rock == 0 and (left.velocity.x + 0.3459).abs() < 0.001
  expect right.rock == 1 and (right.velocity.x - 0.3459).abs() < 0.001
}

test "dust slows a ball that's in it, and no other" {
  clear = lone_rock()
  dusty = Hole { ..clear, clouds: [Cloud { center: at(0.0, -100.0), radius: 20.0 }] }
  inside = Ball { position: at(0.0, -119.0), velocity: at(100.0, 0.0) }
  outside = Ball { position: at(0.0, -121.0), velocity: at(100.0, 0.0) }
  expect (step(dusty, inside).velocity.x - 99.2).abs() < 0.01
  expect step(dusty, outside) == step(clear, outside)
}

test "a ball that lands rolls, unless it came straight down, and is teed up over that rock" {
  hole = two_rocks()
  sideways = each(0.0, 10.0)
  path = follow(hole, Ball { position: at(200.0, 0.0), velocity: at(40.0, sideways) }, 8)
  expect path.any(ball => ball.motion == :rolling) == (sideways > 0.0)
  for ball in path[180..] {
    expect ball.motion == :flying and ball.tee == 1
    expect (ball.position.distance_to(at(300.0, 0.0)) - 50.0).abs() < 0.1
  }
}

test "a ball that goes out of bounds comes back to the rock that it last touched" {
  path = follow(two_rocks(), Ball { position: at(400.0, 0.0), velocity: at(200.0, 0.0) }, 3)
  for ball in path[120..] { expect (ball.position.length() - 50.0).abs() < 0.1 }
}

test "a ball drops if it rolls as far as the cup, and not if it stops short or rolls away" {
  (speed, drops) = each((110.0, true), (80.0, false), (-110.0, false))
  ball = Ball { position: at(300.0, -24.0), velocity: at(speed, 0.0), motion: :rolling, rock: 1 }
  expect (follow(two_rocks(), ball, 3)[180].motion == :holed) == drops
}

test "however it's kicked, the ball never goes under the ground or loses its direction" (
  waits: List<u8>,
) {
  hole = two_rocks()
  var ball = teed_up(hole, 0)
  for ticks in waits {
    ball = ball.kicked()
    for _ in 0..ticks {
      ball = step(hole, ball)
      expect hole.rocks.all(rock => rock.height_of(ball.position) > -1e-9)
      expect ball.motion == :holed or ball.speed() > 0.0
    }
  }
}

test "a ball that falls straight down can still be kicked as it lands" {
  ball = step(lone_rock(), Ball { position: at(0.0, -24.5), velocity: at(0.0, 60.0) })
  expect ball.position == at(0.0, -24.0)
  expect ball.kicked().speed() == ball.speed() + 12.0
}

test "a kick adds 12 m/s at every tick of a flight, a roll, a rise and a return from out of bounds" {
  start = Ball { position: at(200.0, 0.0), velocity: each(at(40.0, 10.0), at(0.0, 200.0)) }
  path = follow(two_rocks(), start, 4)
  expect path.any(ball => ball.motion == :rolling) == (start.velocity.x > 0.0)
  expect path.any(ball => ball.motion == :rising(0))
  for ball in path {
    expect (ball.kicked().speed() - ball.speed() - 12.0).abs() < 1e-9
  }
}

test "a kick carries a rolling ball into a cup that it would have stopped short of" {
  ball = Ball { position: at(300.0, -24.0), velocity: at(90.0, 0.0), motion: :rolling, rock: 1 }
  expect follow(two_rocks(), ball, 3)[180].motion == :flying
  expect follow(two_rocks(), ball.kicked(), 3)[180].motion == :holed
}
