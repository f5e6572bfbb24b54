// Makes a note heard, through the browser's Web Audio.
import browser

const middle_c = 261.63
const ringing_seconds = 0.8

// A pitch is in semitones above middle C.
pub port Speaker {
  ring(pitch: Int)
}

pub data WebAudio {}

// A browser allows sound only after a click or a key press, so this is made for the first note.
var audio: AudioContext? = none

pub WebAudio is Speaker {
  fn ring(self, pitch: Int) { strike(middle_c * (F64(pitch) / 12.0).exp2()) }
}

fn strike(frequency: F64) {
  if @audio is none and window.supports("AudioContext") { @audio = AudioContext() }
  context = @audio else return
  start = context.current_time
  tone = OscillatorNode(context, frequency: frequency, type: :triangle)
  volume = GainNode(context)
  volume.gain.set_value_at_time(0.09, start)
  volume.gain.exponential_ramp_to_value_at_time(0.001, start + ringing_seconds)
  tone.connect(volume)
  volume.connect(context.destination)
  tone.start(start)
  tone.stop(start + ringing_seconds)
}
