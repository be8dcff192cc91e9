// The ball always does the same thing given the same presses, so their times are all that's saved.
import json { Json }
import ./ball { ticks_per_second }
import ./course { Seed }
import ./play { Play }
import ./round { Round }

// A hole whose clock is over this is taken to be damaged, and is started afresh, since replaying it
// could keep the page from opening.
pub const most_saved_ticks = 48 * 60 * 60 * ticks_per_second

// The tick of each press on one hole, and how many ticks have passed in all.
pub data Replay { presses: List<Int>, ticks: Int }
pub Replay is Json { is_saved = true }

pub fn of_play(play: Play) -> Replay {
  Replay { presses: play.arcs.map(arc => arc.tick), ticks: play.ticks }
}

pub fn of_round(round: Round) -> List<Replay> { round.earlier.map(of_play) + [of_play(round.play)] }

// This plays by the ordinary rules, so even a damaged record gives a round that could have
// happened.
pub fn resume(seed: Seed, holes: [Replay], limit: Size = most_saved_ticks) -> Round {
  // Whatever the record says, no hole is replayed for longer than the limit.
  claim result.play.ticks <= limit
  claim every play in result.earlier { play.ticks <= limit }

  var round = Round(seed)
  for index, hole in holes {
    invariant round.play.ticks <= limit

    round.next_hole()
    if round.number() != index + 1 or hole.ticks > limit { break }
    play_back(edit round, hole)
  }

  round
}

// Whether the earlier holes are as they were, and the clock hasn't been run on beyond this tick.
spec fn stops_by(round: Round, before: Round, tick: Int) -> Bool {
  identical(round.earlier, before.earlier) and round.play.ticks <= max(before.play.ticks, tick)
}

fn play_back(edit round: Round, hole: Replay) {
  claim stops_by(round, old round, hole.ticks)

  for tick in hole.presses {
    run_until(edit round, min(tick, hole.ticks))
    round.press()
  }

  run_until(edit round, hole.ticks)
}

fn run_until(edit round: Round, tick: Int) {
  claim stops_by(round, old round, tick)

  for now in round.play.ticks..tick {
    invariant stops_by(round, old round, now)

    round.advance()
  }
}
