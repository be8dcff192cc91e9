// Proposes a hole at random. It may turn out to be unfair, which is for course.stet to find out.
//
// FROZEN. A change to any of its answers would change the courses.
import math { pi, tau }
import random { Rng }
import ./ball { teed_up }
import ./forecast { Forecast }
import ./hole { Cloud, Hole, Rock, tee_height }
import ./vector { Vector }

// These are all real asteroids.
const names: List<Text> = [
  "Ida", "Eros", "Vesta", "Bennu", "Ryugu", "Gaspra", "Juno", "Pallas", "Hebe", "Iris", "Flora",
  "Metis", "Psyche", "Lutetia", "Dactyl", "Itokawa", "Didymos", "Mathilde", "Icarus", "Thalia",
]

// Two kicks from a tee reach 3.6 times its radius. That clears a gate with room to spare, and
// crosses the rim if it's aimed anywhere else. A hole is turned down unless its rocks' sizes and
// gaps are within the limits in spacing.stet.
const reach_in_tee_radii = 3.3
const spacing_in_reaches = 0.77

// Dust keeps this far from each tee orbit and from other dust.
const dust_margin = 6.0

pub fn propose(edit rng: Rng, rock_count: Int, trap_count: Int) -> Hole? {
  var hole = Hole { rocks: chain(edit rng, rock_count), clouds: [], cup_angle: 0.0 }
  approach = (hole.green().center - hole.rocks[rock_count - 2].center).angle()
  bunker_angle = approach + between(edit rng, -1.9, 1.9)
  hole.clouds.push(greenside_bunker(hole.green(), bunker_angle))
  hole.cup_angle = try place_cup(hole, bunker_angle)
  for trap in 0..trap_count {
    hole.clouds.push(try place_trap(edit rng, hole, hole.rocks[trap % rock_count]))
  }

  hole
}

fn between(edit rng: Rng, low: F64, high: F64) -> F64 { low + (high - low) * rng.float() }

// The rocks zigzag from left to right, so that no straight shot runs the length of a hole.
fn chain(edit rng: Rng, count: Int) -> List<Rock> {
  steepest = min(0.35 * F64(count - 1), 0.9)
  var rocks = List<Rock>(), side = if rng.chance(0.5) { 1.0 } else { -1.0 }
  for name in rng.sample(names, count) {
    radius = between(edit rng, 21.0, 36.0)
    reach = (radius + tee_height) * reach_in_tee_radii
    heading = side * between(edit rng, 0.15, steepest)
    side = -side
    center = match rocks.last() {
      some(last) => last.center + Vector.polar((last.reach + reach) * spacing_in_reaches, heading)
      none => Vector {}
    }

    rocks.push(Rock {
      name,
      center,
      radius,
      reach,
      spin: if rng.chance(0.5) { :clockwise } else { :counterclockwise },
    })
  }

  rocks
}

// A forward kick never lowers an orbit, so each green needs dust beside it to bring the ball down.
fn greenside_bunker(green: Rock, angle: F64) -> Cloud {
  radius = 0.55 * green.tee_radius()
  distance = green.tee_radius() + dust_margin + radius
  Cloud { center: green.center + Vector.polar(distance, angle), radius }
}

// The cup goes where a ball rolls after one stroke from the green's tee through its bunker.
fn place_cup(hole: Hole, bunker_angle: F64) -> F64? {
  opposite = hole.green().center + Vector.polar(hole.green().tee_radius(), bunker_angle + pi)
  orbit = Forecast(hole, teed_up(hole, hole.green_index())).path
  start = try orbit.min_by(ball => ball.position.distance_to(opposite))
  roll = Forecast(hole, start.kicked()).path.filter(ball => ball.motion == :rolling)
  middle = try roll.get(roll.size / 2)
  (middle.position - hole.green().center).angle()
}

fn place_trap(edit rng: Rng, hole: Hole, rock: Rock) -> Cloud? {
  for _ in 0..20 {
    radius = between(edit rng, 22.0, 38.0)
    distance =
      between(edit rng, 1.4 * rock.tee_radius() + radius, rock.reach - radius - dust_margin)
    cloud = Cloud { center: rock.center + Vector.polar(distance, tau * rng.float()), radius }
    if has_room(hole, cloud) { return cloud }
  }

  none
}

fn has_room(hole: Hole, cloud: Cloud) -> Bool {
  room = cloud.radius + dust_margin
  hole.rocks.all(rock => rock.center.distance_to(cloud.center) > rock.tee_radius() + room)
    and hole.clouds.all(other => other.center.distance_to(cloud.center) > other.radius + room)
}
