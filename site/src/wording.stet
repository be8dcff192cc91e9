// Puts flights and scores into words.
import ./rules/arc { Arc }
import ./rules/course { HoleNumber, hole_count }
import ./rules/event { Event }
import ./rules/forecast { Forecast }
import ./rules/hole { Hole }
import ./rules/play { Play }
import ./rules/rival { Opponent }
import ./rules/round { Round }
import ./rules/shelf { Summary }

// A few words on how a flight will end.
pub fn outcome(hole: Hole, forecast: Forecast) -> Text {
  if forecast.heights(hole) is some((near, far)) { return "Orbits {span(near, far)} m up" }
  match forecast.ending {
    :orbiting(rock) => "Orbits {hole.rocks[rock].name}"
    :landing(rock) => "Lands on {hole.rocks[rock].name}"
    :lost => "Out of bounds"
    :holed => "In the cup"
    :wandering => "Wanders on"
  }
}

fn span(near: F64, far: F64) -> Text {
  (low, high) = (near.to_fixed(0), far.to_fixed(0))
  if low == high { low } else { "{low}–{high}" }
}

// A score as a leaderboard writes it.
pub fn over_par(strokes: Int) -> Text {
  if strokes == 0 { "E" } else if strokes > 0 { "+{strokes}" } else { "−{-strokes}" }
}

pub fn score_name(strokes: Int, par: Int) -> Text {
  if strokes == 1 { return "Hole in one!" }
  match strokes - par {
    -3 => "Albatross!"
    -2 => "Eagle!"
    -1 => "Birdie!"
    0 => "Par"
    1 => "Bogey"
    2 => "Double bogey"
    3 => "Triple bogey"
    else => against_par(strokes - par)
  }
}

pub fn against_par(over: Int) -> Text {
  if over == 0 { "Even par" } else if over > 0 { "{over} over par" } else { "{-over} under par" }
}

pub fn lead(strokes: Int) -> Text {
  if strokes == 0 { "Level" } else if strokes > 0 { "{strokes} ahead" } else { "{-strokes} behind" }
}

// What a stroke did, for its line on the card.
pub fn story(hole: Hole, arc: Arc) -> Text {
  from = hole.rocks[arc.start.rock].name
  if not arc.events.is_empty() {
    return "From {from}, " + arc.events.map(event => phrase(hole, event)).join(", ")
  }

  match Forecast(hole, arc.start).heights(hole) {
    some((near, far)) => "Set up an orbit {span(near, far)} m over {from}"
    none => "Sped the ball up near {from}"
  }
}

fn phrase(hole: Hole, event: Event) -> Text {
  match event {
    :handed(rock) => "over to {hole.rocks[rock].name}"
    :dusted => "into dust"
    :landed(_) => "landed"
    :teed_up => "teed up"
    :lost => "out of bounds"
    :holed => "into the cup"
  }
}

pub fn hole_facts(number: HoleNumber, play: Play) -> Text {
  "Hole {number} · Par {course.par(number)} · {play.strokes().with_noun("stroke", "strokes")}"
}

// What follows a hole's facts, if there's a rival.
pub fn rival_on_hole(number: HoleNumber, opponent: Opponent?) -> Text {
  opponent.map(it => " · {it.name} {it.rival.play_of(number).strokes()}") else ""
}

pub fn round_facts(round: Round) -> Text {
  "Course {round.seed} · {round.strokes().with_noun("stroke", "strokes")}"
}

pub fn saved_round(round: Summary) -> Text {
  "Course {round.seed} · Hole {round.hole} · {round.strokes.with_noun("stroke", "strokes")}"
}

// What follows the round's facts, if there's a rival.
pub fn rival_on_round(opponent: Opponent?) -> Text {
  opponent.map(it => " · {it.name} {it.rival.strokes()}") else ""
}

// It's none until the round is finished, or if there's no rival.
pub fn verdict(round: Round, opponent: Opponent?) -> Text? {
  if not round.is_over() { return none }
  margin = rival.lead(round, (try opponent).rival)
  if margin == 0 { "Tied" } else if margin > 0 { "Won by {margin}" } else { "Lost by {-margin}" }
}

pub fn round_title(round: Round) -> Text {
  if round.is_over() { return against_par(round.over_par()) }
  finished = round.finished_count()
  if finished == 0 { return "Your card" }
  "{against_par(round.over_par())} after {finished.with_noun("hole", "holes")}"
}

// It's none unless the round is finished, and doesn't qualify as a rival.
pub fn why_no_challenge(round: Round) -> Text? {
  if not round.is_over() { return none }
  for number in 1..=hole_count {
    match rival.flaw_of(try round.play_of(number)) {
      some(:too_many_strokes) => {
        most = rival.most_rival_strokes
        return "Hole {number} has too many strokes for a challenge. The most is {most}."
      }
      some(:too_long) => return "Hole {number} took too long for a challenge. The most is an hour."
      none => {}
    }
  }

  none
}
