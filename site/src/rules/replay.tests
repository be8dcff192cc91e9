import ./caddie

const fresh = Round(1)

test "a hole comes back exactly as it was, however it was played" (waits: List<u8>) {
  set_time_limit(120s)
  var round = copy fresh, replayed = copy fresh
  for ticks in waits {
    round.press()
    for _ in 0..ticks { round.advance() }
  }

  play_back(edit replayed, of_play(round.play))
  expect replayed == round
}

test "a round comes back with its earlier holes" {
  first = caddie.play_out(course.lay_out(1, 1), 3) else panic("the caddie couldn't finish")
  var round = resume(1, [of_play(first)])
  expect round.play == first

  round.next_hole()
  round.press()
  expect round.number() == 2 and resume(1, of_round(round)) == round
}

test "a damaged record can't skip a hole or hang the page" {
  unfinished = Replay { presses: [50, -4, Int.max_value()], ticks: 60 }
  round = resume(1, [unfinished, unfinished])
  expect round.number() == 1 and round.strokes() == 3 and round.play.ticks == 60
  expect resume(1, [Replay { presses: [1], ticks: Int.max_value() }]) == Round(1)
}

// If this fails, the physics or the layouts have changed, and so would everyone's saved rounds.
test "a record from the first release still holes the ball" {
  expect resume(1, [Replay { presses: [62, 347, 820], ticks: 1064 }]).play.is_holed()
}
