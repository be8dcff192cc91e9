// The ball always does the same thing given the same presses, so their times are all that's saved.
import json { Json }
import ./ball { ticks_per_second }
import ./course { Seed }
import ./play { Play }
import ./round { Round }

// A hole whose clock runs on for longer than this after its last stroke is taken to be damaged, and
// is started afresh, since replaying it could keep the page from opening.
const longest_run_on = 48 * 60 * 60 * ticks_per_second

// The tick of each press on one hole, and how many ticks have passed in all.
pub data Replay { presses: List<Int>, ticks: Int }
pub Replay is Json

pub fn of_play(play: Play) -> Replay {
  Replay { presses: play.arcs.map(arc => arc.tick), ticks: play.ticks }
}

pub fn of_round(round: Round) -> List<Replay> { round.earlier.map(of_play) + [of_play(round.play)] }

// This plays by the ordinary rules, so even a damaged record gives a round that could have
// happened.
pub fn resume(seed: Seed, holes: [Replay], limit: Size = longest_run_on) -> Round {
  // Whatever the record says, no hole is replayed for longer than the limit.
  claim result.play.ticks <= limit
  claim every play in result.earlier { play.ticks <= limit }

  var round = Round(seed)
  for index, hole in holes {
    round.next_hole()
    if round.number() != index + 1 or hole.runs_on_beyond(limit) { break }
    play_back(edit round, hole)
  }

  round
}

fn Replay.runs_on_beyond(self, limit: Int) -> Bool {
  @ticks > limit and @ticks - limit > (@presses.last() else 0)
}

fn play_back(edit round: Round, hole: Replay) {
  for tick in hole.presses {
    run_until(edit round, min(tick, hole.ticks))
    round.press()
  }

  run_until(edit round, hole.ticks)
}

fn run_until(edit round: Round, tick: Int) {
  for _ in round.play.ticks..tick { round.advance() }
}
