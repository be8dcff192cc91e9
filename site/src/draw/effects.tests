import ../rules/samples { at }

const sample = Ball { position: at(1.0, 2.0), velocity: at(3.0, 4.0) }

test "the trail stays short, and doesn't join a lost ball to its tee" {
  var effects = Effects()
  for _ in 0..100 { effects.follow(sample, []) }
  expect effects.trail.size == trail_ticks
  effects.follow(sample, [:lost])
  expect effects.trail.is_empty()
}

test "bursts go once they've faded" {
  var effects = Effects()
  effects.follow(sample, [:landed(0), :holed])
  effects.fade(1.0)
  expect effects.bursts.map(burst => burst.look) == [:cup]
  effects.fade(1.0)
  expect effects.bursts.is_empty()
}
