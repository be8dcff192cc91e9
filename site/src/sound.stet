// The game's sounds, which are all made of short tones.
import browser
import storage
import ./notifying
import ./rules/event

// These are the notes of a pentatonic scale. Each rock has one, so the tune climbs along a hole.
const notes = [392.0, 440.0, 523.25, 587.33, 659.25, 783.99]

live choice = storage.slot("sound", true, shows_notice: false)
pub live is_on = @choice.value

// A browser allows sound only after a press, so this is made at the first stroke.
var audio: AudioContext? = none

pub fn toggle() {
  @choice.set(not @is_on)
  if @choice.has_failed { notifying.show_unsaved() }
}

pub fn play_stroke() {
  if not @is_on or not window.supports("AudioContext") { return }
  if @audio is none { @audio = AudioContext() }
  if @audio is some(context) and context.state != :running { wake(context) }
  tone(1100.0, 0.07, slide: 0.3, volume: 0.3)
}

// A phone keeps sound suspended until a finger has been lifted, which is after the first stroke.
action wake(context: AudioContext) {
  restart if running

  // If the browser refuses, the game is silent until the next stroke asks again.
  await context.resume() catch _ { return }
}

pub fn play_event(happening: event.Event) {
  match happening {
    :handed(rock) => tone(notes[rock % notes.size], 0.7)
    :dusted => tone(150.0, 0.35, slide: 0.6, volume: 0.08)
    :landed(_) => tone(170.0, 0.16, slide: 0.35, volume: 0.3)
    :teed_up => tone(520.0, 0.12, slide: 1.5, volume: 0.05)
    :lost => tone(330.0, 0.6, slide: 0.4)
    :holed => for i, note in notes { tone(note, 0.8, delay: 0.07 * F64(i)) }
  }
}

// The pitch ends at `slide` times the frequency that it starts at.
fn tone(frequency: F64, seconds: F64, slide: F64 = 1.0, volume: F64 = 0.12, delay: F64 = 0.0) {
  context = @audio else return
  if not @is_on { return }
  start = context.current_time + delay
  voice = OscillatorNode(context, type: :triangle)
  voice.frequency.set_value_at_time(frequency, start)
  voice.frequency.exponential_ramp_to_value_at_time(frequency * slide, start + seconds)
  loudness = GainNode(context)
  loudness.gain.set_value_at_time(volume, start)
  loudness.gain.exponential_ramp_to_value_at_time(0.001, start + seconds)
  voice.connect(loudness)
  loudness.connect(context.destination)
  voice.start(start)
  voice.stop(start + seconds)
}
