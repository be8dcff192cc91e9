// A finished round to play against, and the text that carries one in a link. The text has only the
// ticks of the presses, so the score and the arcs are found by playing them.
import ./ball { ticks_per_second }
import ./course { HoleNumber, Seed, hole_count }
import ./hole { Hole }
import ./play { Play }
import ./replay { Replay }
import ./round { Round }

// These limits are for each hole. They keep a link short, and quick to play through.
pub const most_rival_strokes = 99
const most_rival_ticks = 60 * 60 * ticks_per_second

// Why a finished hole can't be part of a rival.
pub type Flaw = too_many_strokes | too_long

pub fn flaw_of(play: Play) -> Flaw? {
  if play.strokes() > most_rival_strokes { return :too_many_strokes }
  if play.ticks > most_rival_ticks { :too_long } else { none }
}

spec fn qualifies(play: Play) -> Bool {
  play.is_holed() and play.strokes() <= 99 and play.ticks <= 216_000
}

// It holds no Round, so nothing can save it or press its ball as the player's own.
pub type Rival { pub readonly seed: Seed, pub readonly plays: List<Play> }
  claim @plays.size == 6 and every play in @plays { qualifies(play) }

pub fn Rival.play_of(self, number: HoleNumber) -> read Play { @plays[number - 1] }
pub fn Rival.strokes(self) -> Int { @plays.sum(play => play.strokes()) }

// Whether the round is finished, by just the same presses.
pub fn Rival.is_same_as(self, round: Round) -> Bool {
  round.is_over() and round.seed == @seed and replay.of_round(round) == @plays.map(replay.of_play)
}

// The one with fewer strokes, or the older if they tie.
pub fn better(older: Rival?, newer: Rival?) -> Rival? {
  claim identical(result, older) or identical(result, newer)

  // Neither is lost to nothing, or to a worse round.
  claim if older is some(one) { result is some(best) and best.strokes() <= one.strokes() }
  claim if newer is some(one) { result is some(best) and best.strokes() <= one.strokes() }
  claim if older is some(one) and result is some(best) and best.strokes() == one.strokes() {
    identical(best, one)
  }

  (some(first), some(second)) = (older, newer) else return if older is none { newer } else { older }
  if second.strokes() < first.strokes() { newer } else { older }
}

// A rival, and what the page calls it.
pub data Opponent { name: Text, rival: Rival }

// How many fewer strokes than the rival the player has taken, over the holes that they've finished.
pub fn lead(round: Round, rival: Rival) -> Int {
  claim if round.is_over() { result == rival.strokes() - round.strokes() }
  claim result
    == rival.plays[..round.earlier.size].sum(play => play.strokes())
      - round.earlier.sum(play => play.strokes())
      + (if round.play.is_holed() {
        rival.plays[round.earlier.size].strokes() - round.play.strokes()
      } else {
        0
      })

  own = round.strokes() - (if round.play.is_holed() { 0 } else { round.play.strokes() })
  rival.plays[..round.finished_count()].sum(play => play.strokes()) - own
}

// It's none unless the round is finished, and qualifies.
pub fn of_round(round: Round) -> Rival? {
  claim (result is not none)
    == (round.number() == 6
      and qualifies(round.play)
      and every play in round.earlier { qualifies(play) })
  claim if result is some(rival) {
    rival.seed == round.seed and identical(rival.plays, round.earlier + [round.play])
  }

  if not round.is_over() { return none }
  plays = round.earlier + [round.play]
  if plays.any(play => flaw_of(play) is not none) { return none }
  Rival { seed: round.seed, plays }
}

pub fn Rival.text(self) -> Text { text_of(@plays.map(replay.of_play)) }

// There are dots between presses, and underscores between holes.
pub fn text_of(holes: [Replay]) -> Text {
  holes.map(hole => hole.presses.map(tick => "{tick}").join(".")).join("_")
}

// It's none if the text is malformed, or its presses don't give a round that qualifies. Laying
// out a hole is the slow part, so a caller that has the course's first few can pass them.
pub fn of_text(seed: Seed, text: Str, laid_out: [Hole] = []) -> Rival? {
  claim if result is some(rival) {
    rival.seed == seed and text.parts('_').size == 6 and every index, part in text.parts('_') {
      presses_in(part) is some(presses) and is_played_by(rival.plays[index], presses)
    }
  }

  holes = text.split('_').list()
  if holes.size != hole_count { return none }
  var plays = List<Play>()
  for index, hole in holes {
    presses = try presses_in(hole)
    ground = laid_out.get(index) else course.lay_out(seed, index + 1)
    plays.push(try play_through(ground, presses))
  }

  Rival { seed, plays }
}

fn presses_in(text: Str) -> List<Int>? {
  claim if result is some(presses) {
    presses.size == text.parts('.').size <= 99
      and every index, digits in text.parts('.') { digits.parse_digits(10) == presses[index] }
  }

  var presses = List<Int>()
  for tick in text.split('.') {
    if presses.size == most_rival_strokes { return none }
    presses.push(try tick.bytes.parse_digits(10))
  }

  presses
}

// Whether the hole has a stroke at the tick of each press, and no other.
spec fn is_played_by(play: Play, presses: [Int]) -> Bool {
  play.arcs.map(arc => arc.tick) == presses
}

// Plays the hole for an hour at most. If the strokes that come of it aren't the presses that were
// given, then those were out of order, or some came after the ball had dropped.
fn play_through(hole: Hole, presses: [Int]) -> Play? {
  claim if result is some(play) {
    identical(play.hole, hole)
      and play.is_holed()
      and play.ticks <= 216_000
      and is_played_by(play, presses)
  }

  var play = Play(hole)
  for tick in 0..most_rival_ticks {
    for _ in 0..presses.count(press => press == tick) { play.press() }
    play.advance()
    if play.is_holed() { break }
  }

  if play.is_holed() and replay.of_play(play).presses == presses { play } else { none }
}
