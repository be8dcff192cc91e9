// Tells when a ball has gone once round a steady orbit, after which it only repeats itself.
import math { tau }
import ./ball { Ball }
import ./hole { Hole }

// The angle that the ball has swept since anything last disturbed its orbit.
pub data Lap { angle: F64 = 0.0 }

pub fn Lap.is_complete(self) -> Bool { @angle >= tau }

// Adds one tick of the ball's travel.
pub fn Lap.follow(edit self, hole: Hole, from: Ball, to: Ball) {
  if not is_undisturbed(from, to) {
    @angle = 0.0
    return
  }

  center = hole.rocks[to.rock].center
  (start, end) = (from.position - center, to.position - center)

  // In an orbit, one tick's angle is so small that its tangent will do. The limit is for a very
  // fast ball, which can sweep a right angle in a tick, and the tangent of that is endless.
  @angle += min((start.cross(end) / start.dot(end)).abs(), 1.0)
}

// Whether the ball only coasted round one rock between these two ticks.
pub fn is_undisturbed(from: Ball, to: Ball) -> Bool {
  from.motion == :flying and to.motion == :flying and from.rock == to.rock and not to.is_dusty
}
