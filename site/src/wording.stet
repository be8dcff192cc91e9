// Puts what the ball is doing into words.
import ./rules/forecast { Forecast }
import ./rules/hole { Hole }

// A few words on how a flight will end.
pub fn outcome(hole: Hole, forecast: Forecast) -> Text {
  if forecast.heights(hole) is some((near, far)) { return "Orbits {span(near, far)} m up" }
  match forecast.ending {
    :orbiting(rock) => "Orbits {hole.rocks[rock].name}"
    :landing(rock) => "Lands on {hole.rocks[rock].name}"
    :lost => "Out of bounds"
    :holed => "In the cup"
    :wandering => "Wanders on"
  }
}

fn span(near: F64, far: F64) -> Text {
  (low, high) = (near.to_fixed(0), far.to_fixed(0))
  if low == high { low } else { "{low}–{high}" }
}

// A score as a leaderboard writes it.
pub fn over_par(strokes: Int) -> Text {
  if strokes == 0 { "E" } else if strokes > 0 { "+{strokes}" } else { "−{-strokes}" }
}
