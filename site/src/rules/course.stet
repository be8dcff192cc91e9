// A course is six holes, and its seed decides everything about them.
//
// FROZEN. Saved rounds, bests and challenges hold only the ticks of their presses, so a seed must
// always give the same holes. That rests on this file, layout.stet, survey.stet and the physics.
import random
import ./ball { teed_up }
import ./boundary
import ./hole { Hole }
import ./layout
import ./spacing { is_spaced }
import ./survey

pub const hole_count = 6

pub type Seed = Int where 1 <= it <= 99_999_999, "Use a whole number from 1 to 99999999."
pub type HoleNumber = Int where 1 <= it <= hole_count

data Plan { rocks: Int, traps: Int }

table plan(number: HoleNumber) -> Plan {
  1    => Plan { rocks: 2, traps: 0 }
  2    => Plan { rocks: 3, traps: 2 }
  3    => Plan { rocks: 3, traps: 5 }
  4    => Plan { rocks: 4, traps: 4 }
  5    => Plan { rocks: 4, traps: 7 }
  else => Plan { rocks: 5, traps: 8 }
}

// Par is two strokes for each hop, and one to bring the ball down to the cup.
pub fn par(number: HoleNumber) -> Int { 2 * (plan(number).rocks - 1) + 1 }

// Proposes holes until one is fair.
pub fn lay_out(seed: Seed, number: HoleNumber) -> Hole {
  claim is_spaced(result) and boundary.is_chain(result.rocks)
  claim survey.play_out(result, par(number)) is not none

  var rng = random.stream(seed, number)
  loop {
    hole = layout.propose(edit rng, plan(number).rocks, plan(number).traps) else continue
    if is_fair(hole, par(number)) { return hole }
  }
}

// A hole is fair if the survey finds a shot from every tee, and makes par.
fn is_fair(hole: Hole, strokes: Int) -> Bool {
  if not boundary.is_chain(hole.rocks) or not is_spaced(hole) { return false }
  for tee in 0..hole.rocks.size {
    if not survey.has_shot(hole, teed_up(hole, tee)) { return false }
  }

  survey.play_out(hole, strokes) is not none
}
