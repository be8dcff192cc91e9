import ./rules/ball { Ball, teed_up }
import ./rules/samples { at, two_rocks }

fn outcome_of(ball: Ball) -> Text { outcome(two_rocks(), Forecast(two_rocks(), ball)) }

expect outcome_of(teed_up(two_rocks(), 1)) == "Orbits 26 m up"
expect outcome_of(teed_up(two_rocks(), 0).kicked()) == "Orbits 26–62 m up"
expect outcome_of(Ball { position: at(140.0, 0.0), velocity: at(60.0, 0.0) }) == "Lands on Eros"
expect outcome_of(Ball { position: at(0.0, 140.0), velocity: at(0.0, 90.0) }) == "Out of bounds"

expect [-2, 0, 3].map(over_par) == ["−2", "E", "+3"]
expect [-2, 0, 1].map(lead) == ["2 behind", "Level", "1 ahead"]

expect [1, 5, 6, 7, 8, 9, 10, 13].map(strokes => score_name(strokes, 9)) == [
  "Hole in one!", "4 under par", "Albatross!", "Eagle!", "Birdie!", "Par", "Bogey", "4 over par",
]

test "each of three quick strokes has its own story" {
  var play = Play(two_rocks())
  for _ in 0..3 { play.press() }
  play.wait(600)
  expect play.arcs.map(arc => story(play.hole, arc))
    == ["Set up an orbit 26–62 m over Ida", "Sped the ball up near Ida", "From Ida, out of bounds"]
}
