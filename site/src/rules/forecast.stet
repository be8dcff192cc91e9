// Where the ball will go if it's left alone. The page draws this as the dotted preview.
//
// FROZEN. Holes are laid out by forecasts, so a change to any answer would change the courses.
import ./ball { Ball, step, ticks_per_second }
import ./hole { Hole }
import ./lap { Lap, is_undisturbed }

const horizon = 30 * ticks_per_second

// How a flight ends. It's `wandering` if it's still going from rock to rock at the horizon.
pub type Ending = orbiting(rock: Int) | landing(rock: Int) | lost | holed | wandering

// `path` has the ball as it is now, and then as it will be after each tick.
pub data Forecast { path: List<Ball>, ending: Ending }

pub fn Forecast.new(hole: Hole, start: Ball) -> Forecast {
  // The path starts at the ball, and each point is exactly one of the game's steps after the last.
  claim result.path.size >= 1 and identical(result.path[0], start)
  claim every tick in 1..result.path.size {
    identical(result.path[tick], step(hole, result.path[tick - 1]))
  }

  claim is_whole(hole, result)

  var path: List<Ball> = [start], lap = Lap {}
  for now in 0..horizon {
    (from, to) = (path[now], step(hole, path[now]))
    if to.motion == :rising(0) {
      return Forecast { path, ending: if is_lost(hole, from) { :lost } else { :landing(to.rock) } }
    }

    lap.follow(hole, from, to)
    path.push(to)
    if to.motion == :holed { return Forecast { path, ending: :holed } }
    if lap.is_complete() { return Forecast { path, ending: :orbiting(to.rock) } }
  }

  Forecast { path, ending: :wandering }
}

// Whether a forecast stops only for the reason that it gives, and within 30 seconds.
pub spec fn is_whole(hole: Hole, forecast: Forecast) -> Bool {
  last = forecast.path.last() else return false
  (next, ticks) = (step(hole, last), forecast.path.size - 1)
  is_in_bounds = hole.owner(last.position) is not none
  ticks <= 30 * ticks_per_second and match forecast.ending {
    :holed => last.motion == :holed
    :landing(rock) => is_in_bounds and next.motion == :rising(0) and next.rock == rock
    :lost => not is_in_bounds and next.motion == :rising(0)
    :orbiting(rock) => last.motion == :flying and last.rock == rock and not last.is_dusty
    :wandering => ticks == 30 * ticks_per_second
  }
}

pub fn is_lost(hole: Hole, ball: Ball) -> Bool { hole.owner(ball.position) is none }

pub fn Forecast.last(self) -> Ball { @path[@path.size - 1] }

// Whether the ball is already in an orbit that it will keep.
pub fn Forecast.is_steady(self) -> Bool {
  @ending is :orbiting(_) and @path[1..].all(ball => is_undisturbed(@path[0], ball))
}

// How high the near and far sides of the orbit are, if it's steady.
pub fn Forecast.heights(self, hole: Hole) -> (F64, F64)? {
  if not @is_steady() { return none }
  heights = @path.map(ball => hole.rocks[ball.rock].height_of(ball.position))
  (try heights.min(), try heights.max())
}
