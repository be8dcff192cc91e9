import ./replay { Replay }
import ./samples { a_with, a_with_late_presses, round_a }
import ./survey

fn score(text: Str) -> Int? { of_text(1, text).map(rival => rival.strokes()) }

// Plays these presses as a saved round is played, with two hours for each hole.
fn played_round(text: Str) -> Round {
  holes = text.split('_').list().map(hole => Replay {
    presses: hole.split('.').list().filter_map(tick => tick.to_int()),
    ticks: 432_000,
  })

  replay.resume(1, holes)
}

test "round A is the survey's, arc for arc" {
  set_time_limit(120s)
  rival = of_text(1, round_a) else panic("it doesn't qualify")
  expect rival.plays.map(play => play.strokes()) == [3, 5, 4, 6, 7, 9]
  for number in 1..=6 {
    expect rival.play_of(number) == survey.play_out(course.lay_out(1, number), 9)
  }

  expect of_text(1, round_a, laid_out: rival.plays[..2].map(play => play.hole)) == rival
}

test "a good link has the score of its presses, and is the link of the round that they play" {
  set_time_limit(120s)
  (text, strokes) = each(
    (round_a, 34),
    (a_with("54.388"), 33),
    (a_with_late_presses(1), 35),
    (a_with_late_presses(96), 130),
    (a_with("214781.215066.215677"), 34),
    (a_with("0.0.0.147.696.983.1279.1656"), 39),
  )
  rival = of_text(1, text) else panic("it doesn't qualify")
  expect rival.strokes() == strokes and rival.text() == text
  expect of_round(played_round(text)) == rival
}

test "a link is damaged if it's malformed, or its round doesn't qualify" {
  set_time_limit(120s)
  for first_hole in [
    "62.347", "347.62.820", "62.347.820.1064", "214787.215072.215795", "1000000000000",
    "-62.347.820", "62..820", "", "+62.347.820", "62.347.820.", "62.347.820 ", "6e1.347.820",
    "62.347.820.99999999999999999999",
  ] {
    expect score(a_with(first_hole)) is none
  }

  for text in [
    "",
    round_a.cut_last('_').0,
    round_a + "_62.347.820",
    round_a + "_",
    round_a + ".3606",
  ] {
    expect score(text) is none
  }

  expect score(a_with_late_presses(97)) is none and score(a_with_late_presses(1_000_000)) is none
  expect of_text(2, round_a) is none
}

test "a round that's unfinished, or is just over a limit, is no rival" {
  set_time_limit(120s)
  expect of_round(played_round(round_a.cut_last('_').0)) is none
  (text, ticks, flaw) = each(
    (a_with_late_presses(97), 1064, Flaw.too_many_strokes),
    (a_with("214787.215072.215795"), 216_001, Flaw.too_long),
  )
  round = played_round(text)
  expect round.is_over() and round.earlier[0].ticks == ticks
  expect of_round(round) is none and flaw_of(round.earlier[0]) == flaw
}

test "a round is the same as a rival only once it's finished, by the same presses" {
  set_time_limit(120s)
  rival = of_text(1, round_a) else panic("it doesn't qualify")
  expect rival.is_same_as(played_round(round_a))
  for text in [a_with("54.388.631"), round_a.cut_last('.').0] {
    expect not rival.is_same_as(played_round(text))
  }
}
