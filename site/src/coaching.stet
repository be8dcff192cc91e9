// A sentence or two on what the player might do next.
import ./rules/caddie { Advice }
import ./rules/course { HoleNumber }
import ./rules/forecast { Forecast }
import ./rules/play { Play }

// Each hole begins with one new thing to know.
table lesson(number: HoleNumber) -> Str {
  1    => "Tap anywhere to kick the ball forward. That raises the far side of its orbit."
  2    => "The thin line shows what a tap would do. The caddie is there if you want a hint."
  3    => "Dust is a sand trap. It slows the ball, and drops it toward a rock."
  4    => "A kick does most where the ball is fastest. Try two quick taps in a row."
  5    => "You needn't land on every rock. A tap in mid-flight may swing you past one."
  else => "This is the last hole. Slow motion helps with a narrow shot."
}

pub fn tip(number: HoleNumber, play: Play, preview: Forecast, advice: Advice?) -> Text {
  if play.is_holed() { return "In the cup!" }
  latest = play.arcs.last() else return lesson(number)
  rock = play.hole.rocks[play.ball.rock]
  if latest.events.has(:lost) {
    return "That went out of bounds, so you're back at {rock.name}. There's no penalty."
  }

  if not preview.is_steady() { return in_flight(play, preview) }
  shot = advice
    else return "There's no easy shot from this orbit. Try your luck: a lost ball comes back."
  match play.hole.rocks.get(play.ball.rock + 1) {
    none => "A kick can't lower an orbit, but dust can. Raise the far side into a cloud."
    some(_) if shot.presses == 1 => "Watch the thin line, and tap when it turns green."
    some(next) => "Tap where it will stretch the orbit toward {next.name}."
  }
}

fn in_flight(play: Play, preview: Forecast) -> Text {
  match preview.ending {
    :holed => "That's going in. Leave it alone!"
    :lost => "It's heading out of bounds, unless another tap can bend its path."
    _ if play.ball.motion != :flying => "{play.hole.rocks[play.ball.rock].name} is teeing you up."
    :landing(rock) if rock > play.ball.tee =>
      "Good shot. It will land on {play.hole.rocks[rock].name}."
    :landing(rock) => "It will come back down on {play.hole.rocks[rock].name}."
    :orbiting(rock) => "It will settle into an orbit round {play.hole.rocks[rock].name}."
    :wandering => "It's on a long tour. Tap when you like the look of the thin line."
  }
}
