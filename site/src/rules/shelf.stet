// What's saved for all the courses. Nothing here plays a round through, so it's quick however many
// there are.
import ./course { Seed }
import ./replay { Replay }

// The holes of each course's round, by the course's number.
pub type Shelf = Map<Int, List<Replay>>

// How far a saved round has got.
pub data Summary { key seed: Seed, hole: Int, strokes: Int }

// The rounds that have a stroke, apart from the current course's, with the highest number first.
pub fn others(shelf: Shelf, current: Seed) -> List<Summary> {
  claim every row in result {
    row.seed != current
      and shelf.get(row.seed) is some(holes)
      and row.hole == holes.size
      and row.strokes == holes.sum(hole => hole.presses.size) > 0
  }

  claim every number, holes in shelf {
    if 1 <= number <= 99_999_999
        and number != current
        and holes.sum(hole => hole.presses.size) > 0 {
      any row in result { row.seed == number }
    }
  }

  claim every index in 1..result.size { result[index - 1].seed >= result[index].seed }

  var found = List<Summary>()
  for number, holes in shelf {
    // A damaged record may be under a number that no course has.
    seed = Seed.of(number) else continue
    strokes = holes.sum(hole => hole.presses.size)
    if seed != current and strokes > 0 { found.push(Summary { seed, hole: holes.size, strokes }) }
  }

  found.sort_by(summary => -summary.seed)
  found
}

// A tab's own rounds, once it has found that what's stored has gone from `known` to `now`.
pub fn caught_up(own: Shelf, known: Shelf, now: Shelf) -> Shelf {
  // A course that has changed is taken as it's stored, and that costs no other its unstored round.
  claim every number: Int {
    if now.get(number) != known.get(number) { result.get(number) == now.get(number) }
  }

  claim every number, holes in own {
    if now.get(number) == known.get(number) { result.get(number) == holes }
  }

  var merged = now
  for number, holes in own {
    if now.get(number) == known.get(number) { merged[number] = holes }
  }

  merged
}

// Erases a course's round, unless it has changed from `agreed`. It leaves what starting over does,
// since a tab on that course would take a missing record for one that it had yet to save.
pub fn erase(edit shelf: Shelf, seed: Seed, agreed: List<Replay>) {
  claim if (old shelf).get(seed) == agreed {
    shelf.get(seed) is some(holes)
      and holes.size == 1
      and holes[0].presses.is_empty()
      and holes[0].ticks == 0
  }

  // No other course is touched, and nothing is lost that the player didn't agree to lose.
  claim every other: Int {
    if other != seed { shelf.get(other) == (old shelf).get(other) }
  }

  claim if (old shelf).get(seed) != agreed { identical(shelf, old shelf) }

  if shelf.get(seed) == agreed { shelf[seed] = [Replay { presses: [], ticks: 0 }] }
}
