// The caddie tries a stroke from every point of the ball's orbit, and says where one would pay off.
// It's free to be tuned, since holes are laid out by survey.stet, which uses nothing here.
import ./ball { Ball, step, ticks_per_second }
import ./forecast { Ending, Forecast }
import ./hole { Hole }

// These are in ticks. The advice leaves time to react, and room to be a little early or late.
const reaction_time = 24
const between_tries = 3
const narrowest_stretch = 13

const most_presses_in_shot = 3

// Press `presses` times, a lap apart, while the ball is on `stretch`, which it reaches in `wait`
// ticks. The stretch has a point for each tick.
pub data Advice { presses: Int, wait: Int, stretch: List<Ball> }

// Whether a press now would send the ball to a later rock or into the cup.
spec fn is_good_shot(hole: Hole, ball: Ball) -> Bool {
  ending = Forecast(hole, ball.kicked()).ending
  ending == :holed or (ending is :landing(rock) and rock > ball.rock)
}

// Whether to press now, on this lap or a later one.
pub fn Advice.is_due(self, hole: Hole, ball: Ball) -> Bool {
  claim if result and @presses == 1 { is_good_shot(hole, ball) }

  // On a later lap the ball falls between the stretch's points, and a press there may not pay off.
  @covers(ball) and (@presses != 1 or pays_off(hole, ball))
}

fn Advice.covers(self, ball: Ball) -> Bool {
  one_tick = ball.speed() / F64(ticks_per_second)
  @stretch.any(point => point.position.distance_to(ball.position) < 0.6 * one_tick)
}

// There's advice only for a ball in a steady orbit, and only if it has a fair shot.
pub fn advise(hole: Hole, ball: Ball) -> Advice? {
  // A last press is good at every tick of its stretch.
  claim if result is some(advice) and advice.presses == 1 {
    every point in advice.stretch { is_good_shot(hole, point) }
  }

  orbit = try orbit_of(hole, ball)
  last_press(hole, orbit) else several_presses(hole, orbit)
}

// The ball at each tick from now, if its orbit is steady.
fn orbit_of(hole: Hole, ball: Ball) -> List<Ball>? {
  forecast = Forecast(hole, ball)
  if not forecast.is_steady() { return none }

  // Looking beyond one lap keeps a stretch whole if the ball is in the middle of it now.
  var orbit = copy forecast.path
  for _ in 0..3 * reaction_time { orbit.push(step(hole, orbit[orbit.size - 1])) }
  orbit
}

// The widest stretch on which one press pays off at every tick, if that's wide enough.
fn last_press(hole: Hole, orbit: [Ball]) -> Advice? {
  claim if result is some(advice) {
    every point in advice.stretch { is_good_shot(hole, point) }
  }

  var best = (0, 0), start = reaction_time
  while start + narrowest_stretch <= orbit.size {
    // Any stretch that's wide enough and starts by this tick has this tick in it.
    if not pays_off(hole, orbit[start + narrowest_stretch - 1]) {
      start += narrowest_stretch
      continue
    }

    var end = start
    while end < orbit.size and pays_off(hole, orbit[end]) { end += 1 }
    if end - start > best.1 - best.0 { best = (start, end) }
    start = end + 1
  }

  (first, after) = best
  if after - first < narrowest_stretch { return none }
  Advice { presses: 1, wait: first, stretch: orbit[first..after] }
}

fn pays_off(hole: Hole, ball: Ball) -> Bool {
  is_progress(ball, Forecast(hole, ball.kicked()).ending)
}

// Of the shots that take more than one press, that with the fewest. It tries only some ticks.
fn several_presses(hole: Hole, orbit: [Ball]) -> Advice? {
  claim if result is some(advice) { advice.presses > 1 }

  var tries = List<Ball?>()
  for tick in reaction_time..orbit.size by between_tries { tries.push(orbit[tick]) }

  // Whether one press is enough is for `last_press` to say, since that tries every tick.
  _ = press_each(hole, edit tries)
  for presses in 2..=most_presses_in_shot {
    (first, count) = longest_run(press_each(hole, edit tries))
    (wait, width) = (reaction_time + first * between_tries, (count - 1) * between_tries + 1)
    if width >= narrowest_stretch {
      return Advice { presses, wait, stretch: orbit[wait..wait + width] }
    }
  }

  none
}

// Kicks each ball, and says which of them get further along the hole. Each is replaced by itself
// one lap later, ready for another kick, or by none if it doesn't come round again.
fn press_each(hole: Hole, edit tries: List<Ball?>) -> List<Bool> {
  var gains = List.filled(tries.size, false)
  for i in 0..tries.size {
    ball = tries[i] else continue
    shot = Forecast(hole, ball.kicked())
    gains[i] = is_progress(ball, shot.ending)
    tries[i] = if shot.is_steady() { shot.last() } else { none }
  }

  gains
}

pub fn is_progress(ball: Ball, ending: Ending) -> Bool {
  match ending {
    :holed => true
    :landing(rock) => rock > ball.rock
    :orbiting(_) | :lost | :wandering => false
  }
}

// Returns where the longest run of true values starts, and how long it is.
fn longest_run(flags: [Bool]) -> (Int, Int) {
  var best = (0, 0), count = 0
  for i, flag in flags {
    count = if flag { count + 1 } else { 0 }
    if count > best.1 { best = (i + 1 - count, count) }
  }

  best
}
