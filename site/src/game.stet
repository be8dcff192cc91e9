// The game that's being played, and the clock that drives it.
import ./address
import ./best
import ./draw/effects { Effects }
import ./input
import ./question { ask }
import ./rules/ball { Ball, step, ticks_per_second }
import ./rules/course { HoleNumber }
import ./rules/rival { Rival }
import ./rules/round { Round }
import ./rules/vector { Vector }
import ./saving
import ./sound

// A hidden tab gets no frames, so a longer gap than this, in milliseconds, counts as this.
const longest_frame = 100.0

pub table Pace | rate: F64 {
  paused       | 0.0
  slow         | 0.25
  normal       | 1.0
  fast         | 3.0
}

pub type Sheet = hole_card(HoleNumber) | round_card | courses | help | waiting | challenge

pub var round = address.first_round()
pub var pace = Pace.normal
pub var effects = Effects()
pub var sheet: Sheet? = none

// The best that this round was playing against as its ball last dropped, until it's next loaded.
pub var earlier_best: Rival? = none

// The part of a tick that has passed since the last whole one.
var spare_time = 0.0

pub live play = @round.play
pub live hole = @play.hole
pub live preview = @play.preview()
pub live preview_of_press = @play.preview_of_press()

live is_asking = ask_to_restart_hole.running or ask_to_restart_round.running

// The game stands still while a sheet or a question is open.
live is_covered = @sheet is not none or @is_asking
pub live is_ball_moving = not @is_covered and @pace != :paused and not @play.is_holed()

pub fn press() {
  if @play.is_holed() or input.is_stroke_ignored() { return }
  @round.press()
  sound.play_stroke()
  @effects.mark_stroke(@play.ball.position, @play.strokes())
  saving.save(@round)
}

pub action ask_to_restart_hole() {
  skip if running

  strokes = @round.play.strokes()
  cost = "That erases its {strokes.with_noun("stroke", "strokes")}."
  if strokes == 0 or await ask("Restart hole {@round.number()}?", "Restart it", detail: cost) {
    restart_hole()
  }
}

fn restart_hole() {
  @round.restart_hole()
  saving.save(@round)
  return_to_play()
}

// A hole that's still in play isn't saved here, so its record never runs on after its last stroke.
pub fn next_hole() {
  if @play.is_holed() {
    @round.next_hole()
    saving.save(@round)
  }

  return_to_play()
}

pub action ask_to_restart_round() {
  skip if running

  if await ask("Erase your round on this course?", "Erase it") { restart_round() }
}

fn restart_round() {
  @round = Round(@round.seed)
  saving.save(@round)
  return_to_play()
}

// Keeping up with other tabs stops one that was left open from saving over a longer round.
task load_round {
  restart on address.seed, saving.record_of(address.seed)

  if address.seed != @round.seed or not saving.agrees_with(@round) { take_saved_round() }

  // A finished round may have been saved before bests were kept. The next save tries again, if this
  // can't be stored.
  best.update(@round)
}

fn take_saved_round() {
  // Any question was about the round that's going, so its answer mustn't reach the new one.
  ask_to_restart_hole.stop()
  ask_to_restart_round.stop()
  @round = saving.load(address.seed)
  @earlier_best = none

  // It wasn't the player who closed the sheet, so their next press isn't ignored.
  @sheet = none
  return_to_play()
}

// Loading another course's round closes any sheet, so this runs again once that's done.
task show_challenge {
  restart on address.challenge, address.is_checking_challenge, @round.seed

  if address.challenge is not none or address.is_checking_challenge {
    @sheet = :challenge
  } else if @sheet == :challenge {
    @sheet = none
  }
}

fn return_to_play() {
  @effects = Effects()
  close_sheet()
}

pub fn open_sheet(chosen: Sheet) { @sheet = chosen }
pub fn show_card() { open_sheet(:hole_card(@round.number())) }

pub fn close_sheet() {
  if @sheet is not none { input.note_closing() }
  @sheet = none
}

// The pause lets the player see the ball drop, and keeps a late tap from closing the card.
task bring_card {
  run while @play.is_holed()

  await sleep(1400ms)
  await until not @is_asking
  if @sheet is none { show_card() }
}

pub fn toggle_pace(chosen: Pace) {
  @pace = if @pace == chosen { :normal } else { chosen }
}

task keep_time {
  run while not @is_covered

  var last_frame = await Window.next_frame()
  loop {
    now = await Window.next_frame()
    pass(min(now - last_frame, longest_frame) / 1000.0)
    last_frame = now
  }
}

fn pass(seconds: F64) {
  // The clock never takes a stroke. The exception is for `round`'s first value, which is a replay.
  claim never uses Round.press except [saving.load]

  // Nor does it erase any.
  claim never uses Round.restart_hole

  @effects.fade(seconds)
  @spare_time += seconds * @pace.rate * F64(ticks_per_second)
  while @spare_time >= 1.0 {
    @spare_time -= 1.0
    tick()
  }
}

fn tick() {
  from = @play.ball
  events = @round.advance()
  @effects.follow(from, events)
  for event in events { sound.play_event(event) }
  if events.has(:holed) {
    @earlier_best = if address.challenge is none { best.kept } else { none }
    saving.save(@round)
  }
}

pub fn ball_position() -> Vector { position_of(@play.ball) }

// Where to draw a ball. That's part of the way to its next tick, so that it moves smoothly, unless
// the hole's clock has stopped.
pub fn position_of(now: Ball) -> Vector {
  next = step(@hole, now)
  if next.motion == :rising(0) or @play.is_holed() { return now.position }
  now.position + (next.position - now.position) * @spare_time
}
