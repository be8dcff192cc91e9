// Where a rival's ball is at each tick of a hole. The ghost is looked up by the player's own clock,
// and has none of its own that could fall out of step.
import ./ball { Ball, step, teed_up }
import ./play { Play }

spec fn after_kicks(ball: Ball, count: Int) -> Ball {
  if count <= 0 { ball } else { after_kicks(ball, count - 1).kicked() }
}

// The ball at each tick, from the tee until the hole's clock stopped.
pub fn path_of(play: Play) -> List<Ball> {
  claim result.size == max(play.ticks + 1, 0)

  // It starts on the tee, takes one of the game's steps in each tick, and has a kick for each
  // stroke in that tick.
  claim every tick, ball in result {
    arriving = if tick == 0 { teed_up(play.hole, 0) } else { step(play.hole, result[tick - 1]) }
    identical(ball, after_kicks(arriving, play.arcs.count(arc => arc.tick == tick)))
  }

  var path = List<Ball>()
  for tick in 0..=play.ticks {
    arriving = if tick == 0 { teed_up(play.hole, 0) } else { step(play.hole, path[tick - 1]) }
    path.push(kicked(arriving, play.arcs.count(arc => arc.tick == tick)))
  }

  path
}

fn kicked(ball: Ball, times: Int) -> Ball {
  claim identical(result, after_kicks(ball, times))

  var moving = ball
  for done in 0..times {
    invariant identical(moving, after_kicks(ball, done))

    moving = moving.kicked()
  }

  moving
}
