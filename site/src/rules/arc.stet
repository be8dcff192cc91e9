// The record of one stroke. It lasts until the next one, or until the ball stops or is lost.
import ./ball { Ball }
import ./event { Event }
import ./hole { Hole }
import ./lap { Lap }
import ./vector { Vector }

// `start` is the ball just after the kick, which came at `tick`. Its track is in `pieces`, which
// leave out the repeated laps of a steady orbit, so a ball can circle all day at no cost.
pub type Arc {
  pub readonly tick: Int,
  pub readonly start: Ball,
  pub readonly pieces: List<List<Vector>>,
  pub readonly events: List<Event> = [],
  lap: Lap = Lap {},
  is_over: Bool = false,
}

pub fn Arc.new(tick: Int, start: Ball) -> Arc { Arc { tick, start, pieces: [[start.position]] } }

// Records one tick of the ball's travel.
pub fn Arc.follow(edit self, hole: Hole, from: Ball, to: Ball, events: [Event]) {
  // Nothing that the ball does later changes when the stroke was taken, or its kick.
  claim @tick == old @tick and identical(@start, old @start)

  // The track only grows.
  claim @pieces.size >= (old @pieces).size
  claim every index, piece in old @pieces {
    piece.size <= @pieces[index].size and identical(@pieces[index][..piece.size], piece[..])
  }

  if @is_over { return }
  @events.extend(events)
  @is_over = to.motion is :rising(_)
  if @is_over { return }

  was_repeating = @lap.is_complete()
  @lap.follow(hole, from, to)
  if was_repeating {
    if @lap.is_complete() { return }
    @pieces.push([from.position])
  }

  @pieces[@pieces.size - 1].push(to.position)
}
