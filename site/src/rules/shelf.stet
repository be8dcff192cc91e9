// What's saved for all the courses. Nothing here plays a round through, so it's quick however many
// there are.
import ./course { Seed }
import ./replay { Replay }

// The holes of each course's round, by the course's number.
pub type Shelf = Map<Int, List<Replay>>

// How far a saved round has got.
pub data Summary { key seed: Seed, hole: Int, strokes: Int }

// The rounds that have a stroke, apart from the current course's, with the highest number first.
pub fn others(shelf: Shelf, current: Seed) -> List<Summary> {
  var found = List<Summary>()
  for number, holes in shelf {
    // A damaged record may be under a number that no course has.
    seed = Seed.of(number) else continue
    strokes = holes.sum(hole => hole.presses.size)
    if seed != current and strokes > 0 { found.push(Summary { seed, hole: holes.size, strokes }) }
  }

  found.sort_by(summary => -summary.seed)
  found
}

// Erases a course's round, unless it has changed from `agreed`. It leaves what starting over does,
// since a tab on that course would take a missing record for one that it had yet to save.
pub fn erase(edit shelf: Shelf, seed: Seed, agreed: List<Replay>) {
  if shelf.get(seed) == agreed { shelf[seed] = [Replay { presses: [], ticks: 0 }] }
}
