// One hole being played. Only two things can happen to it: a press, and the passing of a tick.
import ./arc { Arc }
import ./ball { Ball, is_in_its_zone, step, teed_up }
import ./event { Event, events_between }
import ./forecast { Forecast }
import ./hole { Hole }

pub type Play {
  pub readonly hole: Hole,
  pub readonly ball: Ball,
  pub readonly ticks: Int = 0,
  pub readonly arcs: List<Arc> = [],
}
  // A rolling or rising ball is in the zone of the rock that carries it, if the rocks are spaced.
  claim is_in_its_zone(@hole, @ball)

pub fn Play.new(take hole: Hole) -> Play {
  claim result.strokes() == 0 and result.ticks == 0
  claim identical(result.hole, hole) and identical(result.ball, teed_up(hole, 0))

  ball = teed_up(hole, 0)
  Play { hole, ball }
}

// The score is the number of arcs, so the card can't have more or fewer of them than strokes.
pub fn Play.strokes(self) -> Int { @arcs.size }

pub fn Play.is_holed(self) -> Bool { @ball.motion == :holed }

pub fn Play.press(edit self) {
  // Each press adds exactly one stroke and one kick, until the ball is in the cup.
  claim if not (old self).is_holed() {
    @strokes() == (old self).strokes() + 1 and identical(@ball, (old @ball).kicked())
  }

  // The new arc starts with that kick, at this tick. A press takes no time, and moves no rock.
  claim if not (old self).is_holed() {
    @arcs.last() is some(arc) and arc.tick == @ticks and identical(arc.start, @ball)
  }

  claim @ticks == old @ticks and identical(@hole, old @hole)

  // A press can't spoil a finished hole, or change an earlier stroke's arc.
  claim if (old self).is_holed() { identical(self, old self) }
  claim every index, arc in old @arcs { identical(@arcs[index], arc) }

  if @is_holed() { return }
  @ball = @ball.kicked()
  @arcs.push(Arc(@ticks, @ball))
}

// Lets one tick pass, and returns what happened in it.
pub fn Play.advance(edit self) -> ignorable List<Event> {
  // Nothing but a press costs a stroke, not even going out of bounds.
  claim @strokes() == (old self).strokes()
  claim identical(@hole, old @hole) and identical(@ball, step(@hole, old @ball))
  claim if (old self).is_holed() { identical(self, old self) } else { @ticks == old @ticks + 1 }

  // Only the latest arc can change, and even that keeps its time and its kick.
  claim every index in 0..@arcs.size - 1 { identical(@arcs[index], (old @arcs)[index]) }
  claim every index, arc in old @arcs {
    @arcs[index].tick == arc.tick and identical(@arcs[index].start, arc.start)
  }

  if @is_holed() { return [] }
  from = @ball
  @ball = step(@hole, from)
  @ticks += 1
  events = events_between(@hole, from, @ball)
  if not @arcs.is_empty() { @arcs[@arcs.size - 1].follow(@hole, from, @ball, events) }
  events
}

pub fn Play.wait(edit self, ticks: Int) {
  claim @strokes() == (old self).strokes() and identical(@hole, old @hole)

  for _ in 0..ticks { @advance() }
}

pub fn Play.preview(self) -> Forecast {
  claim forecast.is_whole(@hole, result)

  Forecast(@hole, @ball)
}

// What the preview would become if the player pressed now.
pub fn Play.preview_of_press(self) -> Forecast { Forecast(@hole, @ball.kicked()) }

// Nothing on the page calls this. Its claim says that a ball that's left alone passes through every
// point of its preview, one in each tick.
pub fn follows_its_preview(take play: Play) -> ProofOnly<Bool> {
  claim result

  path = play.preview().path
  spec hole = play.hole
  var flown: List<Ball> = [play.ball]
  for tick in 1..path.size {
    invariant identical(play.hole, hole) and identical(play.ball, path[tick - 1])

    play.advance()
    flown.push(play.ball)
  }

  proof_only(identical(flown, path))
}

// Nor does anything call this. Its claim says that a press does just what the thin line showed.
pub fn follows_its_aim(take play: Play) -> ProofOnly<Bool> {
  require not play.is_holed()

  claim result

  aim = play.preview_of_press()
  play.press()
  preview = play.preview()
  proof_only(identical(preview, aim))
}
