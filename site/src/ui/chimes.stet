// A few soft notes for each mark or cast.
import browser
import storage

// Notes are in semitones above the G over middle C.
pub table Chime | notes: [Int] {
  plop          | [-12]
  splash        | [5, -2, -7, -12]
  find          | [7, 12]
  eddy          | [0, 7, 12, 16]
  boot          | [0, 4, 7, 12, 7, 12, 16, 19, 24]
}

live setting = storage.slot("sound", true)
pub live is_on = @setting.value

// A browser allows sound only after a click or a key press, so this is made for the first chime.
var audio: AudioContext? = none

pub fn toggle() { @setting.set(not @is_on) }

pub fn play(chime: Chime) {
  if not @is_on { return }
  if @audio is none and window.supports("AudioContext") { @audio = AudioContext() }
  context = @audio else return
  for beat, note in chime.notes {
    ring(context, 392.0 * (F64(note) / 12.0).exp2(), context.current_time + F64(beat) * 0.12)
  }
}

fn ring(context: AudioContext, frequency: F64, start: F64) {
  tone = OscillatorNode(context, frequency: frequency)
  volume = GainNode(context)
  volume.gain.set_value_at_time(0.001, start)
  volume.gain.exponential_ramp_to_value_at_time(0.1, start + 0.01)
  volume.gain.exponential_ramp_to_value_at_time(0.001, start + 0.9)
  tone.connect(volume)
  volume.connect(context.destination)
  tone.start(start)
  tone.stop(start + 0.9)
}
