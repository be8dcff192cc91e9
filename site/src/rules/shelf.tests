fn holes(presses: [List<Int>]) -> List<Replay> {
  presses.map(ticks => Replay { presses: ticks, ticks: ticks.last() else 0 })
}

test "a round is listed for a stroke on any hole, and courses are in the order of their numbers" {
  var shelf = Shelf()
  shelf[9] = holes([[62, 347, 820], []])
  shelf[100] = holes([[5]])
  shelf[7] = holes([[]])
  shelf[1] = holes([[62]])
  shelf[20] = holes([[1, 2], [3, 4, 5]])
  expect others(shelf, 1) == [
    Summary { seed: 100, hole: 1, strokes: 1 },
    Summary { seed: 20, hole: 2, strokes: 5 },
    Summary { seed: 9, hole: 2, strokes: 3 },
  ]
}

test "a record that has no holes, or is under a number that no course has, isn't listed" {
  var shelf = Shelf()
  shelf[2] = []
  for number in [Int.min_value(), 0, 100_000_000] { shelf[number] = holes([[5]]) }
  expect others(shelf, 1).is_empty()
}
