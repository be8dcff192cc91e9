import ./rules/ball { Ball, teed_up }
import ./rules/samples { at, two_rocks }

fn outcome_of(ball: Ball) -> Text { outcome(two_rocks(), Forecast(two_rocks(), ball)) }

expect outcome_of(teed_up(two_rocks(), 1)) == "Orbits 26 m up"
expect outcome_of(teed_up(two_rocks(), 0).kicked()) == "Orbits 26–62 m up"
expect outcome_of(Ball { position: at(140.0, 0.0), velocity: at(60.0, 0.0) }) == "Lands on Eros"
expect outcome_of(Ball { position: at(0.0, 140.0), velocity: at(0.0, 90.0) }) == "Out of bounds"

expect [-2, 0, 3].map(over_par) == ["−2", "E", "+3"]
