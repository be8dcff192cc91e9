expect [1, 2, 3, 4, 5, 6].map(number => par(number)) == [3, 5, 5, 7, 7, 9]

test "a seed always gives the same hole, and another seed or number gives another" {
  expect lay_out(7, 2) == lay_out(7, 2)
  expect lay_out(7, 2).rocks != lay_out(8, 2).rocks
  expect lay_out(7, 2).rocks != lay_out(7, 3).rocks
}

test "every hole can be played in par, and has its dust in bounds and clear of the tees" {
  set_time_limit(120s)
  (seed, number) = (each(1, 2, 20270108, 99_999_999), each(1..=6))
  hole = lay_out(seed, number)
  expect hole.rocks.size == [2, 3, 3, 4, 4, 5][number - 1]
  expect caddie.play_out(hole, par(number)) is not none
  for cloud in hole.clouds {
    expect hole.rocks.any(rock => rock.center.distance_to(cloud.center) + cloud.radius < rock.reach)
    expect hole.rocks.all(rock => rock.height_of(cloud.center) - cloud.radius > 26.0)
  }
}
