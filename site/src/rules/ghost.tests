import ./course
import ./rival
import ./samples { a_with }

test "the ghost is where a ball is that's played by the same presses, tick for tick" {
  set_time_limit(120s)

  // The first ball is lost, kicked as it rises, and later kicked as it rolls.
  friend = rival.of_text(1, a_with("0.0.0.147.696.983.1279.1656")) else panic("it doesn't qualify")
  for index, finished in friend.plays {
    var play = Play(course.lay_out(1, index + 1))
    for ball in path_of(finished) {
      for arc in finished.arcs {
        if arc.tick == play.ticks { play.press() }
      }

      expect ball == play.ball
      play.advance()
    }

    expect path_of(finished).find_where(ball => ball.motion == :holed) == finished.ticks
  }
}
