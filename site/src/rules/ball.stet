// How the ball moves. Time passes in fixed ticks, and `step` is the only thing that passes it, so
// the game, the preview and the caddie can't disagree about where a ball goes.
//
// FROZEN. A change to where a ball goes would change the courses, and every saved round and link.
import math { pi }
import ./hole { Hole, Rock, tee_height, tee_speed }
import ./spacing { is_near, is_spaced, is_within_limits, low_is_near, owns_what_is_near }
import ./vector { Vector }

pub const ticks_per_second = 60
const tick_seconds = 1.0 / F64(ticks_per_second)

// The speed that each stroke adds.
pub const kick = 12.0
pub const cup_radius = 6.0

// The share of its speed that a ball keeps in each tick that it spends in dust.
const kept_in_dust = 0.992

// The speed that a rolling ball loses in each tick.
const friction = 2.5
const ticks_to_rise = 48

pub type RiseTicks = Int where 0 <= it < ticks_to_rise

// A ball that lands rolls to a stop, and then rises to its rock's tee orbit.
pub type Motion = flying | rolling | rising(ticks: RiseTicks) | holed

// `rock` is the index of the rock that pulled or carried the ball in its latest tick, and
// `is_dusty` says whether dust slowed it then. `tee` is the rock that it last touched.
pub data Ball {
  position: Vector,
  velocity: Vector,
  motion: Motion = :flying,
  rock: Int = 0,
  tee: Int = 0,
  is_dusty: Bool = false,
}

// A ball in the tee orbit of the rock at `index`.
pub fn teed_up(hole: Hole, index: Int) -> Ball {
  rock = hole.rocks[index]
  up = Vector { y: -1.0 }
  Ball {
    position: rock.center + up * rock.tee_radius(),
    velocity: up.turned() * (tee_speed * rock.spin.sign),
    rock: index,
    tee: index,
  }
}

pub fn Ball.speed(self) -> F64 { @velocity.length() }

// The ball just after a stroke. One that was still rising flies free from where it is.
pub fn Ball.kicked(self) -> Ball {
  // Whether it's flying, rolling or rising, the ball gains 12 m/s, straight ahead.
  claim if 1e-6 <= @speed() <= 1e6 { (result.speed() - @speed() - 12.0).abs() <= 1e-6 }
  claim if 1e-6 <= @speed() <= 1e6 {
    (gain, ahead) = (result.velocity - @velocity, @velocity / @speed())
    (gain.x - 12.0 * ahead.x).abs() <= 1e-6 and (gain.y - 12.0 * ahead.y).abs() <= 1e-6
  }

  // Nothing else changes, except that it stops rising.
  claim identical(result, Ball { ..self, velocity: result.velocity, motion: result.motion })
  claim result.motion == (if @motion is :rising(_) { :flying } else { @motion })

  Ball {
    ..self,
    velocity: @velocity.with_length(@speed() + kick),
    motion: if @motion is :rising(_) { :flying } else { @motion },
  }
}

// The ball one tick later.
pub fn step(hole: Hole, ball: Ball) -> Ball {
  // Wherever the ball was, if a rock now carries it, then it's in that rock's zone.
  claim is_in_its_zone(hole, result)

  next = match ball.motion {
    :flying => fly(hole, ball)
    :rolling => roll(hole, ball)
    :rising(ticks) => rise(hole.rocks[ball.rock], ball, ticks + 1)
    :holed => ball
  }

  prove is_in_its_zone(hole, next) by {
    if is_spaced(hole) and is_carried(next) { owns_what_is_near(hole, next.rock, next.position) }
  }

  next
}

// A ball in flight feels only the rock whose zone it's in. The other rocks could be anywhere, and
// of any size, and it would move in exactly the same way.
pub proof fn only_the_owner_pulls(hole: Hole, other: Hole, ball: Ball, index: Int) {
  require ball.motion == :flying
  require hole.owner(ball.position) == index and other.owner(ball.position) == index
  require identical(hole.rocks[index], other.rocks[index])
  require hole.is_dusty(ball.position) == other.is_dusty(ball.position)

  claim identical(step(hole, ball), step(other, ball))
  claim step(hole, ball).rock == index
}

// Whether a rock is carrying the ball, along its ground or up to its tee.
pub spec fn is_carried(ball: Ball) -> Bool { ball.motion is :rolling | :rising(_) }

pub spec fn is_in_its_zone(hole: Hole, ball: Ball) -> Bool {
  if is_spaced(hole) and is_carried(ball) { hole.owner(ball.position) == ball.rock }
}

fn fly(hole: Hole, ball: Ball) -> Ball {
  index = hole.owner(ball.position) else return brought_back(hole, ball)
  rock = hole.rocks[index]
  is_dusty = hole.is_dusty(ball.position)
  slowed = if is_dusty { ball.velocity * kept_in_dust } else { ball.velocity }

  // This is the leapfrog method, under which an orbit neither grows nor decays.
  halfway = slowed + gravity(rock, ball.position) * (tick_seconds / 2.0)
  position = ball.position + halfway * tick_seconds
  velocity = halfway + gravity(rock, position) * (tick_seconds / 2.0)

  moved = Ball { ..ball, position, velocity, rock: index, is_dusty }
  if rock.height_of(position) > 0.0 { moved } else { landed(rock, moved) }
}

fn gravity(rock: Rock, point: Vector) -> Vector {
  down = rock.center - point
  distance = down.length()
  down * (rock.strength() / (distance * distance * distance))
}

// The ground stops the ball's fall, and leaves it the speed that it had along the surface.
fn landed(rock: Rock, ball: Ball) -> Ball {
  up = rock.up_at(ball.position)
  grounded(rock, ball.rock, up, up.cross(ball.velocity))
}

// A ball on the ground of the rock at `index`, going clockwise at `speed`. One that has stopped
// starts to rise at once, so a kick always has a direction.
fn grounded(rock: Rock, index: Int, up: Vector, speed: F64) -> Ball {
  // This is checked as a lost ball comes back, since the prover can't follow a sine or a cosine.
  require up.is_unit()

  claim if is_within_limits(rock) { is_near(rock, result.position) }

  Ball {
    position: rock.center + up * rock.radius,
    velocity: if speed == 0.0 { up } else { up.turned() * speed },
    motion: if speed == 0.0 { :rising(0) } else { :rolling },
    rock: index,
    tee: index,
  }
}

fn roll(hole: Hole, ball: Ball) -> Ball {
  claim if is_carried(result) and is_within_limits(hole.rocks[ball.rock]) {
    is_near(hole.rocks[ball.rock], result.position)
  }

  if ball.rock == hole.green_index() and ball.position.distance_to(hole.cup()) < cup_radius {
    return Ball { ..ball, position: hole.cup(), velocity: Vector {}, motion: :holed }
  }

  rock = hole.rocks[ball.rock]
  speed = max(ball.speed() - friction, 0.0)
  up = rock.up_at(ball.position + ball.velocity * tick_seconds)
  position = rock.center + up * rock.radius
  proof low_is_near(rock, up, rock.radius)
  if speed <= 0.0 {
    return Ball { ..ball, position, velocity: up, motion: :rising(0) }
  }

  Ball { ..ball, position, velocity: up.turned() * speed.copysign(up.cross(ball.velocity)) }
}

// A ball that's out of bounds starts again from the ground of the rock that it last touched.
fn brought_back(hole: Hole, ball: Ball) -> Ball {
  grounded(hole.rocks[ball.tee], ball.tee, Vector.polar(1.0, hole.cup_angle + pi), 0.0)
}

// The ball spirals outward, and levels off at the tee orbit's height and speed.
fn rise(rock: Rock, ball: Ball, ticks: Int) -> Ball {
  require 1 <= ticks <= ticks_to_rise

  claim if is_within_limits(rock) { is_near(rock, result.position) }

  left = 1.0 - F64(ticks) / F64(ticks_to_rise)
  done = 1.0 - left * left
  climb = tee_height * 2.0 * left / (F64(ticks_to_rise) * tick_seconds)
  up = rock.up_at(ball.position + ball.velocity * tick_seconds)
  proof low_is_near(rock, up, rock.radius + tee_height * done)
  Ball {
    ..ball,
    position: rock.center + up * (rock.radius + tee_height * done),
    velocity: up * climb + up.turned() * (tee_speed * done * rock.spin.sign),
    motion: if ticks < ticks_to_rise { :rising(ticks) } else { :flying },
  }
}
