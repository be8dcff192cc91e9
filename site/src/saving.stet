// Keeps the player's round on each course in the browser.
import storage
import ./rules/course { Seed }
import ./rules/replay { Replay }
import ./rules/round { Round }

// This counts the saves that other tabs have made.
pub var outside_changes = 0

live rounds =
  storage.slot("rounds", Map<Int, List<Replay>>(), on.outside_change: @outside_changes += 1)

pub fn load(seed: Seed) -> Round { replay.resume(seed, @rounds.value.get(seed) else []) }

// Whether what's saved for this round's course has just the strokes that the round has.
pub fn agrees_with(round: Round) -> Bool {
  saved = @rounds.value.get(round.seed) else return true
  saved.map(hole => hole.presses) == replay.of_round(round).map(hole => hole.presses)
}

pub fn save(round: Round) {
  (seed, holes) = (round.seed, replay.of_round(round))
  @rounds.change(it => it[seed] = copy holes)
}
