// Keeps the player's round on each course in the browser.
import storage
import ./rules/course { Seed }
import ./rules/replay { Replay }
import ./rules/round { Round }

live rounds = storage.slot("rounds", Map<Int, List<Replay>>())

pub fn load(seed: Seed) -> Round { replay.resume(seed, @rounds.value.get(seed) else []) }

pub fn save(round: Round) {
  (seed, holes) = (round.seed, replay.of_round(round))
  @rounds.change(it => it[seed] = copy holes)
}
