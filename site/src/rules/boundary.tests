import ./course
import ./samples { at, rock_at, two_rocks }

test "a gate joins the points where two circles cross" {
  hole = two_rocks()
  (top, bottom) = gate(hole.rocks[0], hole.rocks[1])
  expect top.distance_to(at(150.0, -80.0)) < 1e-9
  expect bottom.distance_to(at(150.0, 80.0)) < 1e-9
}

test "rocks aren't a chain if neighbors don't meet, or if others do" {
  rocks = two_rocks().rocks
  expect is_chain(rocks + [rock_at("Vesta", 500.0, 200.0)])
  expect not is_chain(rocks + [rock_at("Vesta", 700.0, 0.0)])
  expect not is_chain(rocks + [rock_at("Vesta", 200.0, 250.0)])
}

// An outline is convex and runs clockwise, so a point inside it is to the right of every edge.
fn is_inside(corners: [Vector], point: Vector) -> Bool {
  for i, corner in corners {
    if (corners[(i + 1) % corners.size] - corner).cross(point - corner) < 0.0 { return false }
  }

  true
}

// Tries points 5 cm to either side of the middle of every edge that's drawn.
fn expect_outlines_to_match_owners(hole: Hole) {
  for index in 0..hole.rocks.size {
    corners = outline(hole, index)
    for i, corner in corners {
      edge = corners[(i + 1) % corners.size] - corner
      (middle, inward) = (corner + edge / 2.0, edge.turned().with_length(0.05))
      expect hole.owner(middle + inward) == index
      expect hole.owner(middle - inward) != index
    }

    expect is_inside(corners, hole.rocks[index].center)
  }
}

test "the drawn outlines are the edges of the zones, for rocks of unlike sizes" {
  rocks: List<Rock> = [
    rock_at("Ida", 0.0, 0.0, reach: 150.0),
    rock_at("Eros", 250.0, each(-120.0, 0.0, 120.0), reach: 200.0),
    rock_at("Vesta", 500.0, each(-60.0, 60.0)),
  ]
  expect is_chain(rocks)
  expect_outlines_to_match_owners(Hole { rocks: rocks[..each(1..=3)], clouds: [], cup_angle: 0.0 })
}

test "the drawn outlines are the edges of the zones on a real course" {
  set_time_limit(120s)
  expect_outlines_to_match_owners(course.lay_out(3, each(1..=6)))
}
