// Soft chimes for bites and hoops. They're off until the player asks for them.
import browser

// A pentatonic scale, so that any notes sound well together.
const scale = [392.0, 440.0, 523.25, 587.33, 659.25, 783.99, 880.0, 1046.5]

// A school pours through a hoop far faster than notes can be told apart.
const least_gap_seconds = 0.09

// This is a port so that a test can listen.
pub port Speaker {
  time(context: AudioContext) -> F64
  play(context: AudioContext, frequency: F64)
}

pub var is_on = false

var audio: AudioContext? = none
var last_note_at = -1.0

// A browser allows sound only after a click, so this is where the context is made.
pub fn toggle() {
  if @audio is none and window.supports("AudioContext") { @audio = AudioContext() }
  @is_on = not @is_on
  chime(2)
}

pub fn chime(step: Int) {
  context = @audio else return
  now = Speaker.time(context)
  if not @is_on or now - @last_note_at < least_gap_seconds { return }
  @last_note_at = now
  Speaker.play(context, scale[step.floor_mod(scale.size)])
}

pub data WebAudio {}

pub WebAudio is Speaker {
  fn time(self, context: AudioContext) -> F64 { context.current_time }

  fn play(self, context: AudioContext, frequency: F64) {
    now = context.current_time
    tone = OscillatorNode(context, frequency: frequency)
    volume = GainNode(context)
    volume.gain.set_value_at_time(0.0001, now)
    volume.gain.exponential_ramp_to_value_at_time(0.06, now + 0.01)
    volume.gain.exponential_ramp_to_value_at_time(0.0001, now + 0.7)
    tone.connect(volume)
    volume.connect(context.destination)
    tone.start(now)
    tone.stop(now + 0.7)
  }
}
