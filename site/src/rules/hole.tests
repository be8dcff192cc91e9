import ./samples { at, two_rocks }

test "each side of a gate belongs to its own rock, and the line itself to the earlier one" {
  hole = two_rocks()
  expect hole.owner(at(149.9, 70.0)) == 0
  expect hole.owner(at(150.0, 70.0)) == 0
  expect hole.owner(at(150.1, 70.0)) == 1
}

test "nothing pulls on the rim or beyond it" {
  hole = two_rocks()
  expect hole.owner(at(-169.9, 0.0)) == 0
  expect hole.owner(at(-170.0, 0.0)) is none
  expect hole.owner(at(150.0, 81.0)) is none
}

expect two_rocks().cup() == at(324.0, 0.0)

test "there's a way up everywhere, even at a rock's very center" {
  rock = two_rocks().rocks[1]
  expect rock.up_at(at(300.0, 8.0)) == at(0.0, 1.0)
  expect rock.up_at(at(300.0, 0.0)) == at(0.0, -1.0)
}
