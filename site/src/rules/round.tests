import ./survey

fn hole_out(edit round: Round) {
  round.play = survey.play_out(round.play.hole, 9) else panic("the survey couldn't finish")
}

test "a hole can't be left until it's finished, and doesn't count toward par until then" {
  var round = Round(1)
  round.press()
  round.next_hole()
  expect round.number() == 1 and round.strokes() == 1 and round.over_par() == 0
  expect round.play_of(2) is none and round.finished_count() == 0
}

test "a round ends after six holes, and adds up their strokes" {
  set_time_limit(120s)
  var round = Round(1), strokes = 0
  for number in 1..=6 {
    expect round.number() == number and not round.is_over()
    expect round.play.hole == course.lay_out(1, number)
    hole_out(edit round)
    expect round.finished_count() == number
    strokes += round.play.strokes()
    round.next_hole()
  }

  expect round.is_over() and round.number() == 6
  expect round.strokes() == strokes and round.over_par() == strokes - 36
}

test "restarting a hole keeps the earlier ones" {
  var round = Round(1)
  hole_out(edit round)
  round.next_hole()
  round.press()
  round.restart_hole()
  expect round.number() == 2 and round.strokes() == 3
}
