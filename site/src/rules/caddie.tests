import ./ball { teed_up }
import ./course { HoleNumber, Seed }
import ./hole { Cloud }
import ./play { Play }
import ./samples { lone_rock, rock_at }

expect longest_run([]) == (0, 0)
expect longest_run([true, false, true, true, false, true, true]) == (2, 2)

fn short_hole() -> Hole {
  Hole {
    rocks: [rock_at("Ida", 0.0, 0.0), rock_at("Eros", 260.0, 0.0)],
    clouds: [],
    cup_angle: 0.0,
  }
}

test "to reach a rock on the right, the caddie says to press twice on the left" {
  advice = advise(short_hole(), teed_up(short_hole(), 0)) else panic("there's no advice")
  expect advice.presses == 2
  expect advice.stretch.all(ball => ball.position.x < -30.0)
}

test "the last press may be anywhere on the stretch" {
  var play = Play(short_hole())
  first = advise(play.hole, play.ball) else panic("there's no advice")
  play.wait(first.wait + first.stretch.size / 2)
  play.press()

  second = advise(play.hole, play.ball) else panic("there's no more advice")
  expect second.presses == 1
  play.wait(second.wait)
  for ball in second.stretch {
    expect play.ball == ball
    expect play.preview_of_press().ending is :landing(1) | :holed
    play.advance()
  }
}

test "there's no advice in mid-flight, or when no shot would help" {
  expect advise(short_hole(), teed_up(short_hole(), 0).kicked().kicked().kicked()) is none

  // Without dust, no forward kick can bring an orbit down to the cup.
  expect advise(lone_rock(), teed_up(lone_rock(), 0)) is none
}

// What comes of a press now, by playing it. It's true for a later rock or the cup.
fn gains_ground(take play: Play) -> Bool {
  from = play.ball.rock
  play.press()
  for _ in 0..1800 {
    events = play.advance()
    if events.has(:lost) { return false }
    if play.is_holed() or play.ball.motion == :rising(0) {
      return play.is_holed() or play.ball.rock > from
    }
  }

  false
}

test "a tick that goes out of bounds isn't gold, even between two that reach the next rock" {
  (seed, number, press, bad_ticks) =
    each<(Seed, HoleNumber, Int, List<Int>)>((21, 1, 54, [409, 410]), (20270325, 2, 245, [555]))
  var play = Play(course.lay_out(seed, number))
  play.wait(press)
  play.press()
  advice = advise(play.hole, play.ball) else panic("there's no gold")
  expect advice.presses == 1

  gold = press + advice.wait
  for tick in press..600 {
    if gold <= tick < gold + advice.stretch.size { expect gains_ground(play) }
    if bad_ticks.has(tick) {
      expect play.preview_of_press().ending == :lost and not advice.covers(play.ball)
    }

    play.advance()
  }
}

// The most ticks in a row at which a press pays off, among those that the caddie looks at.
fn widest_stretch(take play: Play) -> Int {
  last = play.preview().path.size + 71
  play.wait(24)
  var widest = 0, width = 0
  for _ in 24..=last {
    width = if gains_ground(play) { width + 1 } else { 0 }
    widest = max(widest, width)
    play.advance()
  }

  widest
}

test "the gold for a last press is the widest stretch that's good at every tick, if that has 13" {
  set_time_limit(5m)
  (seed, number) = (each(1, 21, 42, 20270325), each(1, 2, 3))
  hole = course.lay_out(seed, number)
  for delay in 0..200 by 25 {
    var play = Play(hole)
    play.wait(delay)
    play.press()
    if not play.preview().is_steady() { continue }

    widest = widest_stretch(play)
    advice = advise(hole, play.ball)
    expect (advice?.presses == 1) == (widest >= 13)
    if advice is some(gold) and gold.presses == 1 {
      expect gold.stretch.size == widest
      play.wait(gold.wait)
      for point in gold.stretch {
        expect play.ball == point and gold.is_due(hole, play.ball) and gains_ground(play)
        play.advance()
      }

      // On later laps, the ball falls between those ticks.
      for _ in 0..1200 {
        if gold.is_due(hole, play.ball) { expect gains_ground(play) }
        play.advance()
      }
    }
  }
}
