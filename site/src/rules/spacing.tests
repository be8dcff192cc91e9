import random
import ./boundary
import ./layout
import ./samples { rock_at, two_rocks }

test "rocks aren't spaced if one is too close to another, or reaches too far" {
  (x, reach, is_fine) = each((240.0, 200.0, true), (230.0, 200.0, false), (240.0, 300.0, false))
  rocks: List<Rock> = [rock_at("Ida", 0.0, 0.0), rock_at("Eros", x, 0.0, reach: reach)]
  expect is_spaced(Hole { ..two_rocks(), rocks }) == is_fine
}

// If this check turned a hole down, that course would differ from the first release's.
test "every chain that's proposed is spaced" (seed: u32) {
  var rng = random.new(seed)
  for count in 2..=5 {
    hole = layout.propose(edit rng, count, 0) else continue
    expect is_spaced(hole) or not boundary.is_chain(hole.rocks)
  }
}
