// Quacks, peeps and screeches, all made from oscillators.
import browser
import storage
import ./rules/cues { Cue }

live preference = storage.slot("sound", true)
pub live is_on = @preference.value

// A browser allows sound only after a click or a key press, so `wake` makes this in a handler.
var audio: AudioContext? = none

pub fn wake() {
  if @audio is none and window.supports("AudioContext") { @audio = AudioContext() }
}

pub fn toggle() { @preference.set(not @is_on) }

// It slides from one pitch to another, through a filter that's tuned to `tone`. Times are in
// seconds.
data Note { start: F64, length: F64, from: F64, to: F64, tone: F64, volume: F64 }

pub fn play(cue: Cue) {
  context = @audio else return
  if not @is_on { return }
  for note in notes_for(cue) { sound_note(context, note) }
}

fn notes_for(cue: Cue) -> List<Note> {
  match cue {
    :ready => [peep(0, 2200), peep(0.12, 2500)]
    :setting_off => [quack(0, 300), peep(0.3, 2300), peep(0.45, 2700), peep(0.9, 2100)]
    :screech => [
      squeal(1480), squeal(1530), squeal(2210), quack(0.45, 400), quack(0.68, 370), quack(0.9, 330),
    ]
    :all_across => [chime(0, 523), chime(0.12, 659), chime(0.24, 784), chime(0.36, 1047)]
  }
}

fn quack(start: F64, pitch: F64) -> Note {
  Note { start, length: 0.2, from: pitch, to: 0.65 * pitch, tone: 1150, volume: 0.6 }
}

fn peep(start: F64, pitch: F64) -> Note {
  Note { start, length: 0.09, from: pitch, to: 1.35 * pitch, tone: pitch, volume: 0.1 }
}

fn squeal(pitch: F64) -> Note {
  Note { start: 0, length: 0.8, from: pitch, to: 0.8 * pitch, tone: pitch, volume: 0.08 }
}

fn chime(start: F64, pitch: F64) -> Note {
  Note { start, length: 0.4, from: pitch, to: pitch, tone: pitch, volume: 0.15 }
}

fn sound_note(context: AudioContext, note: Note) {
  start = context.current_time + note.start
  end = start + note.length
  voice = OscillatorNode(context, type: :sawtooth)
  voice.frequency.set_value_at_time(note.from, start)
  voice.frequency.exponential_ramp_to_value_at_time(note.to, end)

  volume = GainNode(context, gain: 0)
  volume.gain.set_value_at_time(0, start)
  volume.gain.linear_ramp_to_value_at_time(note.volume, start + 0.02)
  volume.gain.linear_ramp_to_value_at_time(0, end)

  filter = BiquadFilterNode(context, type: :bandpass, frequency: note.tone, q: 3)
  voice.connect(filter)
  filter.connect(volume)
  volume.connect(context.destination)
  voice.start(start)
  voice.stop(end)
}
