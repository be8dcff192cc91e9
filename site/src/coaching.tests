import ./rules/samples { lone_rock, two_rocks }

fn tip_for(play: Play) -> Text { tip(1, play, play.preview()) }

test "the tips follow a ball that's overhit" {
  var play = Play(two_rocks())
  expect tip_for(play).starts_with("Tap anywhere")
  play.press()
  expect tip_for(play) == "Watch the thin line, and tap again when it lands on Eros."
  play.press()
  expect tip_for(play).starts_with("It's heading out of bounds")
  while play.ball.motion == :flying { play.advance() }
  expect tip_for(play).starts_with("That went out of bounds, so you're back at Ida.")
}

test "on the green, the tip is to use the dust" {
  var play = Play(lone_rock())
  play.press()
  expect tip_for(play).contains("dust")
}

// Whether two quick taps from the first tee, and one more in flight, can skip the second rock.
fn can_swing_past(take play: Play) -> Bool {
  for _ in play.preview().path {
    play.advance()
    var attempt = copy play
    attempt.press()
    attempt.wait(10)
    attempt.press()
    for _ in 0..attempt.preview().path.size by 10 {
      if attempt.preview_of_press().ending is :landing(2 | 3) { return true }
      attempt.wait(10)
    }
  }

  false
}

test "the fifth hole's lesson is true" {
  expect can_swing_past(Play(course.lay_out(each(1, 2, 3), 5)))
}
