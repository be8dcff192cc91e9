import ./rules/samples { two_rocks }

fn tip_for(play: Play) -> Text {
  tip(1, play, play.preview(), caddie.advise(play.hole, play.ball))
}

test "the tips follow a ball that's overhit" {
  var play = Play(two_rocks())
  expect tip_for(play).starts_with("Tap anywhere")
  play.press()
  expect tip_for(play) == "Tap where it will stretch the orbit toward Eros."
  expect tip(1, play, play.preview(), none).starts_with("There's no easy shot")
  play.press()
  expect tip_for(play).starts_with("It's heading out of bounds")
  while play.ball.motion == :flying { play.advance() }
  expect tip_for(play).starts_with("That went out of bounds, so you're back at Ida.")
}

test "on the green, the tip is to use the dust" {
  var play = Play(course.lay_out(1, 1))
  for _ in 0..2 {
    advice = caddie.advise(play.hole, play.ball) else panic("there's no advice")
    play.wait(advice.wait + advice.stretch.size / 2)
    play.press()
    play.wait(1200)
  }

  expect tip_for(play).contains("dust")
}

test "nobody is told to wait for a green line that won't come" {
  hole = course.lay_out(1, 1)
  var told = 0
  for delay in 0..200 by 10 {
    var play = Play(hole)
    play.wait(delay)
    play.press()
    if not tip_for(play).contains("turns green") { continue }
    told += 1
    expect play.preview().path
      .any(ball => caddie.is_progress(ball, Forecast(hole, ball.kicked()).ending))
  }

  expect 0 < told < 20
}

// Whether two quick taps from the first tee, and one more in flight, can skip the second rock.
fn can_swing_past(take play: Play) -> Bool {
  for _ in play.preview().path {
    play.advance()
    var attempt = copy play
    attempt.press()
    attempt.wait(10)
    attempt.press()
    for _ in 0..attempt.preview().path.size by 10 {
      if attempt.preview_of_press().ending is :landing(2 | 3) { return true }
      attempt.wait(10)
    }
  }

  false
}

test "the fifth hole's lesson is true" {
  expect can_swing_past(Play(course.lay_out(each(1, 2, 3), 5)))
}
