// Puts what the ball is doing into words.
import ./rules/forecast { Forecast }
import ./rules/hole { Hole }

// A few words on how a flight will end.
pub fn outcome(hole: Hole, forecast: Forecast) -> Text {
  if forecast.far_side(hole) is some(far) {
    return "Far side {hole.rocks[far.rock].height_of(far.position).to_fixed(0)} m up"
  }

  match forecast.ending {
    :orbiting(rock) => "Orbits {hole.rocks[rock].name}"
    :landing(rock) => "Lands on {hole.rocks[rock].name}"
    :lost => "Out of bounds"
    :holed => "In the cup"
    :wandering => "Wanders on"
  }
}

// A score as a leaderboard writes it.
pub fn over_par(strokes: Int) -> Text {
  if strokes == 0 { "E" } else if strokes > 0 { "+{strokes}" } else { "−{-strokes}" }
}
