// Holes and rounds for tests. The small holes have round numbers, so that answers can be worked out
// by hand.
import ./course { HoleNumber, Seed }
import ./hole { Hole, Rock }
import ./play { Play }
import ./replay { Replay }
import ./shelf { Shelf }
import ./survey
import ./vector { Vector }

pub fn at(x: F64, y: F64) -> Vector { Vector { x, y } }

// Its tee orbit has a radius of 50.
pub fn rock_at(name: Str, x: F64, y: F64, reach: F64 = 170.0) -> Rock {
  Rock { name, center: at(x, y), radius: 24.0, reach, spin: :clockwise }
}

pub fn lone_rock(reach: F64 = 170.0) -> Hole {
  Hole { rocks: [rock_at("Ida", 0.0, 0.0, reach: reach)], clouds: [], cup_angle: 0.0 }
}

// The gate between these runs from (150, -80) to (150, 80), and the cup is at (324, 0).
pub fn two_rocks() -> Hole {
  Hole {
    rocks: [rock_at("Ida", 0.0, 0.0), rock_at("Eros", 300.0, 0.0)],
    clouds: [],
    cup_angle: 0.0,
  }
}

// The survey's round of course 1, as a link has it. It has 3, 5, 4, 6, 7 and 9 strokes.
pub const round_a = "62.347.820_{later_holes}"

const later_holes = "68.349.903.1199.1713_141.437.1033.1401_60.371.881.1205.1734.2012_"
  + "177.470.1001.1289.1848.2187.2762_147.443.811.1180.1654.1953.2477.2783.3300"

// That round, with other presses on its first hole.
pub fn a_with(first_hole: Str) -> Text { "{first_hole}_{later_holes}" }

// That round, with so many more presses in the tick before its first ball drops.
pub fn a_with_late_presses(count: Size) -> Text { a_with("62.347.820" + ".1063".repeat(count)) }

// A hole of course 1, after so many ticks and with a press at each of those given.
pub fn played(number: HoleNumber, presses: [Int], ticks: Int) -> Play {
  var play = Play(course.lay_out(1, number))
  for tick in presses {
    play.wait(tick - play.ticks)
    play.press()
  }

  play.wait(ticks - play.ticks)
  play
}

// The holes of course 1, played by the presses in a link's text. Each runs until its ball drops.
pub fn played_as(text: Str) -> List<Play> {
  var plays = List<Play>()
  for hole in text.split('_') {
    var play = Play(course.lay_out(1, plays.size + 1))
    for press in hole.split('.') {
      play.wait((press.to_int() else panic("{press} isn't a tick")) - play.ticks)
      play.press()
    }

    play.wait(1800)
    expect play.is_holed()
    plays.push(play)
  }

  plays
}

// The first few holes of a course, each played to the end by the survey that laid it out.
pub fn finished_holes(count: Int, seed: Seed = 1) -> List<Play> {
  List.filled_by(
    count,
    index => survey.play_out(course.lay_out(seed, index + 1), 9) else panic("it can't be finished"),
  )
}

// The record of a round that's saved at its first press.
pub fn pressed_at(tick: Int) -> List<Replay> { [Replay { presses: [tick], ticks: tick }] }

// Course 42 has one stroke, and course 2 has its first hole finished and one stroke on the next.
pub fn two_rounds() -> Shelf {
  var rounds = Shelf()
  rounds[42] = pressed_at(192)
  rounds[2] = [Replay { presses: [156, 446, 947], ticks: 1256 }] + pressed_at(42)
  rounds
}
