import ./ball { teed_up }
import ./hole { Cloud }
import ./samples { at, lone_rock, rock_at }

expect longest_run([]) == (0, 0)
expect longest_run([true, false, true, true, false, true, true]) == (2, 2)

fn short_hole() -> Hole {
  Hole {
    rocks: [rock_at("Ida", 0.0, 0.0), rock_at("Eros", 260.0, 0.0)],
    clouds: [],
    cup_angle: 0.0,
  }
}

test "to reach a rock on the right, the caddie says to press twice on the left" {
  advice = advise(short_hole(), teed_up(short_hole(), 0)) else panic("there's no advice")
  expect advice.presses == 2
  expect advice.stretch.all(ball => ball.position.x < -30.0)
}

test "the last press may be anywhere on the stretch" {
  var play = Play(short_hole())
  first = advise(play.hole, play.ball) else panic("there's no advice")
  play.wait(first.wait + first.stretch.size / 2)
  play.press()

  second = advise(play.hole, play.ball) else panic("there's no more advice")
  expect second.presses == 1
  play.wait(second.wait)
  for ball in second.stretch {
    expect play.ball == ball
    expect play.preview_of_press().ending is :landing(1) | :holed
    play.advance()
  }
}

test "there's no advice in mid-flight, or when no shot would help" {
  expect advise(short_hole(), teed_up(short_hole(), 0).kicked().kicked().kicked()) is none

  // Without dust, no forward kick can bring an orbit down to the cup.
  expect advise(lone_rock(), teed_up(lone_rock(), 0)) is none
  expect play_out(lone_rock(), 9) is none
}
