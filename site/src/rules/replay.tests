import ./caddie
import ./survey

const fresh = Round(1)

test "a hole comes back exactly as it was, however it was played" (waits: List<u8>) {
  set_time_limit(120s)
  var round = copy fresh, replayed = copy fresh
  for ticks in waits {
    round.press()
    for _ in 0..ticks { round.advance() }
  }

  play_back(edit replayed, of_play(round.play))
  expect replayed == round
}

test "a round comes back with its earlier holes" {
  first = survey.play_out(course.lay_out(1, 1), 3) else panic("the survey couldn't finish")
  var round = resume(1, [of_play(first)])
  expect round.play == first

  round.next_hole()
  round.press()
  expect round.number() == 2 and resume(1, of_round(round)) == round
}

test "a damaged record can't skip a hole or hang the page" {
  unfinished = Replay { presses: [50, -4, Int.max_value()], ticks: 60 }
  round = resume(1, [unfinished, unfinished])
  expect round.number() == 1 and round.strokes() == 3 and round.play.ticks == 60
  expect resume(1, [Replay { presses: [1], ticks: Int.max_value() }]) == Round(1)
}

// If this fails, the physics or the layouts have changed, and so would everyone's saved rounds.
test "a record from the first release still holes the ball" {
  expect resume(1, [Replay { presses: [62, 347, 820], ticks: 1064 }]).play.is_holed()
}

// A hole's clock stops as the ball drops, so this also pins the very tick at which each one does.
test "a whole round from the first release plays out as it did" {
  set_time_limit(120s)
  record: List<Replay> = [
    // This ball is lost, kicked as it rises, and later kicked as it rolls.
    Replay { presses: [0, 0, 0, 147, 696, 983, 1279, 1656], ticks: 1905 },
    Replay { presses: [68, 349, 903, 1199, 1713], ticks: 1967 },
    Replay { presses: [141, 437, 1033, 1401], ticks: 2125 },
    Replay { presses: [60, 371, 881, 1205, 1734, 2012], ticks: 2296 },
    Replay { presses: [177, 470, 1001, 1289, 1848, 2187, 2762], ticks: 3025 },
    Replay { presses: [147, 443, 811, 1180, 1654, 1953, 2477, 2783, 3300], ticks: 3606 },
  ]
  round = resume(1, record)
  expect round.is_over() and of_round(round) == record
}

test "a hole's clock may reach 48 hours and no more, whenever its strokes came" {
  set_time_limit(3m)
  ticks = 48 * 60 * 60 * 60
  expect resume(1, [Replay { presses: [ticks], ticks }]).strokes() == 1
  expect resume(1, [Replay { presses: [1], ticks }]).strokes() == 1
  for press in [1, ticks, ticks + 1] {
    expect resume(1, [Replay { presses: [press], ticks: ticks + 1 }]) == fresh
  }
}

test "a round comes back though its first ball circled for nearly two days before it was hit" {
  set_time_limit(3m)
  var round = copy fresh
  for _ in 0..(48 * 60 - 2) * 60 * 60 { round.advance() }
  for _ in 0..3 {
    advice = caddie.advise(round.play.hole, round.play.ball) else panic("there's no advice")
    for _ in 0..advice.wait + advice.stretch.size / 2 { round.advance() }
    round.press()
    for _ in 0..1200 { round.advance() }
  }

  round.next_hole()
  round.press()
  resumed = resume(1, of_round(round))
  expect (resumed.number(), resumed.strokes()) == (2, 4) and resumed == round
}

// The limit is made small, so that the longest hole is right at it.
test "what's saved at a stroke comes back, if no hole's clock is over the limit" (waits: List<u8>) {
  set_time_limit(120s)
  var round = copy fresh
  for ticks in waits {
    for _ in 0..ticks { round.advance() }
    if round.play.is_holed() { round.next_hole() }
    round.press()
  }

  limit = of_round(round).map(hole => hole.ticks).max() else panic("a round has a hole")
  expect resume(1, of_round(round), limit: limit) == round
}

// The limit is made small, so that any of the holes may be the first that's over it.
test "the first hole that's over the limit starts afresh, and just those before it are kept" {
  set_time_limit(120s)
  record: List<Replay> = [
    Replay { presses: [62, 347, 820], ticks: 1064 },
    Replay { presses: [68, 349, 903, 1199, 1713], ticks: 1967 },
    Replay { presses: [141, 437, 1033, 1401], ticks: 2125 },
    Replay { presses: [60], ticks: 60 },
  ]
  (limit, kept) = each((1063, 0), (1064, 1), (1966, 1), (1967, 2), (2124, 2), (2125, 4))
  var expected: List<Replay> = copy record[..kept]
  if kept < record.size { expected.push(Replay { presses: [], ticks: 0 }) }
  expect of_round(resume(1, record, limit: limit)) == expected
}
