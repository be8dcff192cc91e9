// Keeps the player's best round on each course in the browser, as the text of its link. Each has a
// key of its own, so damage to one costs no other, and no saved round.
import storage
import ./rules/course { Seed, hole_count }
import ./rules/hole { Hole }
import ./rules/replay { Replay }
import ./rules/rival { Rival }
import ./rules/round { Round }

const key_prefix = "best/"

// The best on the course that's being played.
pub var kept: Rival? = none

// The course that was last looked up, and what was stored for it. Checking that text means playing
// it through, so that's done only when it has changed.
var seen: (Seed, Text?)? = none

// If two tabs store a best at the same moment, the one with the better puts it back.
live other_tabs = storage.watch(
  key_prefix,
  on.outside_change: if @seen is some((seed, _)) { _ = merge(seed, none, []) },
)

// Finds the best for this round's course, which the round itself may be. It returns false if the
// browser wouldn't store that.
pub fn update(round: Round) -> Bool {
  laid_out = round.earlier.map(play => play.hole) + [round.play.hole]
  merge(round.seed, rival.of_round(round), laid_out)
}

// It does the same for a round on another course, and leaves this course's best as it is.
pub fn update_other(round: Round) -> Bool {
  (own_kept, own_seen) = (@kept, @seen)
  is_stored = update(round)
  (@kept, @seen) = (own_kept, own_seen)
  is_stored
}

// Whether a saved round could be a best that isn't stored. This doesn't play it through.
pub fn may_lack(seed: Seed, holes: [Replay]) -> Bool {
  holes.size >= hole_count and Storage.get(:local, "{key_prefix}{seed}") != rival.text_of(holes)
}

pub fn is_set_by(round: Round) -> Bool { @kept is some(best) and best.is_same_as(round) }

// A tab may have missed another's best, so this always goes by what's stored now.
fn merge(seed: Seed, finished: Rival?, laid_out: [Hole]) -> Bool {
  key = "{key_prefix}{seed}"
  loop {
    stored = Storage.get(:local, key)
    if @seen != (seed, stored) {
      @seen = (seed, stored)

      // A damaged best counts as none.
      found = rival.of_text(seed, stored else "", laid_out: laid_out)
      @kept = rival.better(found, if @kept?.seed == seed { @kept } else { none })
    }

    if finished is not none { @kept = rival.better(@kept, finished) }
    text = @kept?.text() else return true
    if stored == text { return true }
    if Storage.set_if_unchanged(:local, key, stored, text) {
      @seen = (seed, text)
      return true
    }

    if Storage.get(:local, key) == stored { return false }
  }
}
