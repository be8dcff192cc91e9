// Where a rival's ball is at each tick of a hole. The ghost is looked up by the player's own clock,
// and has none of its own that could fall out of step.
import ./ball { Ball, step, teed_up }
import ./hole { Hole }
import ./play { Play }
import ./replay

// The ball at a tick, just after any presses in it. This is the ordinary rules, said plainly.
pub spec fn ball_at(hole: Hole, presses: [Int], tick: Int) -> Ball {
  arriving = if tick <= 0 { teed_up(hole, 0) } else { step(hole, ball_at(hole, presses, tick - 1)) }
  after_kicks(arriving, presses.count(press => press == tick))
}

pub spec fn after_kicks(ball: Ball, count: Int) -> Ball {
  if count <= 0 { ball } else { after_kicks(ball, count - 1).kicked() }
}

// The ball at each tick, from the tee until the hole's clock stopped.
pub fn path_of(play: Play) -> List<Ball> {
  claim result.size == max(play.ticks + 1, 0)
  claim every tick, ball in result {
    identical(ball, ball_at(play.hole, play.arcs.map(arc => arc.tick), tick))
  }

  presses = replay.of_play(play).presses
  var path = List<Ball>()
  for tick in 0..=play.ticks {
    var ball = if tick == 0 { teed_up(play.hole, 0) } else { step(play.hole, path[tick - 1]) }
    for _ in 0..presses.count(press => press == tick) { ball = ball.kicked() }
    path.push(ball)
  }

  path
}
