// A round of golf: the holes of one course, played in order.
import ./ball { is_carried, step, teed_up }
import ./course { HoleNumber, Seed, hole_count }
import ./event { Event }
import ./play { Play }
import ./spacing { is_spaced }

// `play` is the hole that the player is on, and `earlier` has those before it.
pub type Round {
  pub readonly seed: Seed,
  pub readonly earlier: List<Play> = [],
  pub readonly play: Play,
}
  // No hole is skipped, and there's none after the last.
  claim every play in @earlier { play.is_holed() }
  claim @earlier.size < hole_count
  // Its rocks are spaced, so a rolling or rising ball is in the zone of the rock that carries it.
  claim is_spaced(@play.hole)
  claim if is_carried(@play.ball) { @play.hole.owner(@play.ball.position) == @play.ball.rock }

pub fn Round.new(seed: Seed) -> Round { Round { seed, play: Play(course.lay_out(seed, 1)) } }

pub fn Round.number(self) -> HoleNumber { @earlier.size + 1 }
pub fn Round.is_over(self) -> Bool { @play.is_holed() and @number() == hole_count }
pub fn Round.strokes(self) -> Int { @earlier.sum(play => play.strokes()) + @play.strokes() }

// How many holes have their ball in the cup.
pub fn Round.finished_count(self) -> Int {
  if @play.is_holed() { @number() } else { @number() - 1 }
}

// It's none if the player hasn't reached that hole.
pub fn Round.play_of(self, number: HoleNumber) -> Play? {
  if number == @number() { @play } else { @earlier.get(number - 1) }
}

// Strokes over par. As in golf, a hole counts only once it's finished.
pub fn Round.over_par(self) -> Int {
  var total = 0
  for number in 1..=hole_count {
    play = @play_of(number) else break
    if play.is_holed() { total += play.strokes() - course.par(number) }
  }

  total
}

// Whether two rounds have the same course, the same earlier holes and the same ground in play.
spec fn is_on_same_hole(round: Round, other: Round) -> Bool {
  round.seed == other.seed
    and identical(round.earlier, other.earlier)
    and identical(round.play.hole, other.play.hole)
}

spec fn is_at_first_tee(play: Play) -> Bool {
  play.strokes() == 0 and play.ticks == 0 and identical(play.ball, teed_up(play.hole, 0))
}

pub fn Round.press(edit self) {
  claim @strokes() == (old self).strokes() + (if (old @play).is_holed() { 0 } else { 1 })
  claim if not (old @play).is_holed() { identical(@play.ball, (old @play).ball.kicked()) }
  claim every index, arc in (old @play).arcs { identical(@play.arcs[index], arc) }
  claim is_on_same_hole(self, old self)
  claim @play.ticks == (old @play).ticks

  @play.press()
}

pub fn Round.advance(edit self) -> ignorable List<Event> {
  claim @strokes() == (old self).strokes()
  claim identical(@play.ball, step(@play.hole, (old @play).ball))
  claim every index in 0..@play.strokes() - 1 {
    identical(@play.arcs[index], (old @play).arcs[index])
  }

  claim is_on_same_hole(self, old self)
  claim @play.ticks == (old @play).ticks + (if (old @play).is_holed() { 0 } else { 1 })

  @play.advance()
}

// This does nothing until the ball is in the cup.
pub fn Round.next_hole(edit self) {
  claim @strokes() == (old self).strokes() and @seed == old @seed
  claim if (old @play).is_holed() and (old self).number() < 6 {
    identical(@earlier, old @earlier + [old @play]) and is_at_first_tee(@play)
  } else {
    identical(self, old self)
  }

  if not @play.is_holed() or @is_over() { return }
  next = Play(course.lay_out(@seed, @number() + 1))
  @earlier.push(replace(edit @play, next))
}

pub fn Round.restart_hole(edit self) {
  claim is_on_same_hole(self, old self) and is_at_first_tee(@play)

  @play = Play(@play.hole)
}
