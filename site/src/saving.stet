// Keeps the player's round on each course in the browser.
import storage
import widgets/toasts
import ./best
import ./rules/course { Seed }
import ./rules/replay { Replay }
import ./rules/round { Round }
import ./rules/shelf { Summary }

// This counts the saves that other tabs have made.
pub var outside_changes = 0

live rounds =
  storage.slot("rounds", Map<Int, List<Replay>>(), on.outside_change: @outside_changes += 1)

pub fn load(seed: Seed) -> Round { replay.resume(seed, @rounds.value.get(seed) else []) }

pub fn others(current: Seed) -> List<Summary> { shelf.others(@rounds.value, current) }

pub fn record_of(seed: Seed) -> List<Replay>? { @rounds.value.get(seed) }

// This is for a course other than the one that's being played.
pub fn remove(seed: Seed, agreed: List<Replay>) {
  // The saved round may be the only copy of its course's best.
  if best.may_lack(seed, agreed) and not best.update_other(load(seed)) {
    toasts.show("This browser wouldn't store your best on course {seed}, so that round is kept.")
    return
  }

  @rounds.change(it => shelf.erase(edit it, seed, agreed))
}

// Whether the round has just the strokes that are saved for its course, and has run at least as
// long. The strokes alone don't say whether the ball has dropped.
pub fn agrees_with(round: Round) -> Bool {
  saved = @rounds.value.get(round.seed) else return true
  saved.map(hole => hole.presses) == replay.of_round(round).map(hole => hole.presses)
    and saved[saved.size - 1].ticks <= round.play.ticks
}

// A frozen tab can miss another's save. Then that round is kept, and counts as an outside change.
pub fn save(round: Round) {
  // Until a best has been stored, the saved round may be the only copy of it.
  if not best.update(round) and not best.is_set_by(round) {
    toasts.show("This browser wouldn't store your best round, so further play can't be saved.")
    return
  }

  (seed, holes) = (round.seed, replay.of_round(round))

  // Such a record would be taken for damaged, so the last good one is left in place.
  if holes.any(hole => hole.ticks > replay.most_ticks) {
    toasts.show("A hole has run for over 48 hours, so further play can't be saved.")
    return
  }

  known = copy @rounds.value.get(seed)
  @rounds.change(it => if not it.has(seed) or it.get(seed) == known { it[seed] = copy holes })
}
