// FROZEN. The survey is the rough search that decides whether a proposed hole is fair, so a change
// to any of its answers would change the courses. Players never see its shots.
//
// caddie.stet has a search much like it. They share no code, so that the caddie can be tuned.
import ./ball { Ball, step }
import ./forecast { Forecast }
import ./hole { Hole }
import ./play { Play }

// These are in ticks. The survey tries a press every so often, until a little beyond one lap.
const first_try = 24
const between_tries = 3
const beyond_lap = 72

// A shot has to work at this many tries in a row, which span 13 ticks.
const fewest_good_tries = 5
const most_presses_in_shot = 3

// Press `presses` times, a lap apart, starting in `wait` ticks.
data Shot { presses: Int, wait: Int }

pub fn has_shot(hole: Hole, ball: Ball) -> Bool { find_shot(hole, ball) is not none }

// Plays the hole by the survey's shots. It's none if they don't hole the ball within so many
// strokes.
pub fn play_out(hole: Hole, most_strokes: Int) -> Play? {
  claim if result is some(play) {
    identical(play.hole, hole) and play.is_holed() and play.strokes() <= most_strokes
  }

  var play = Play(hole)
  while play.strokes() < most_strokes {
    shot = try find_shot(hole, play.ball)
    play.wait(shot.wait)
    play.press()
    if shot.presses == 1 { settle(edit play) }
    if play.is_holed() { return play }
  }

  none
}

// Waits for a flight to end, and for the ball to be teed up again if it lands.
fn settle(edit play: Play) {
  claim play.strokes() == (old play).strokes() and identical(play.hole, old play.hole)

  play.wait(play.preview().path.size)
  while play.ball.motion is :rising(_) { play.advance() }
}

// The shot with the fewest presses, from the middle of the longest run of tries at which it works.
fn find_shot(hole: Hole, ball: Ball) -> Shot? {
  var tries = try balls_to_try(hole, ball)
  for presses in 1..=most_presses_in_shot {
    (first, count) = longest_run(press_each(hole, edit tries))
    if count >= fewest_good_tries {
      span = (count - 1) * between_tries + 1
      return Shot { presses, wait: first_try + first * between_tries + span / 2 }
    }
  }

  none
}

// The ball at each tick that's tried, if its orbit is steady.
fn balls_to_try(hole: Hole, ball: Ball) -> List<Ball?>? {
  forecast = Forecast(hole, ball)
  if not forecast.is_steady() { return none }

  var orbit = copy forecast.path, tries = List<Ball?>()
  for _ in 0..beyond_lap { orbit.push(step(hole, orbit[orbit.size - 1])) }
  for tick in first_try..orbit.size by between_tries { tries.push(orbit[tick]) }
  tries
}

// Kicks each ball, and says which of them reach a later rock or the cup. Each is replaced by itself
// one lap later, ready for another kick, or by none if it doesn't come round again.
fn press_each(hole: Hole, edit tries: List<Ball?>) -> List<Bool> {
  var gains = List.filled(tries.size, false)
  for i in 0..tries.size {
    ball = tries[i] else continue
    flight = Forecast(hole, ball.kicked())
    gains[i] = flight.ending == :holed or (flight.ending is :landing(rock) and rock > ball.rock)
    tries[i] = if flight.is_steady() { flight.last() } else { none }
  }

  gains
}

// Returns where the longest run of true values starts, and how long it is.
fn longest_run(flags: [Bool]) -> (Int, Int) {
  var best = (0, 0), count = 0
  for i, flag in flags {
    count = if flag { count + 1 } else { 0 }
    if count > best.1 { best = (i + 1 - count, count) }
  }

  best
}
