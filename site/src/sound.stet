// The fox's words climb a scale, and the crow answers. It's all silent until the player asks.
import browser
import storage
import ./mood { Mood }

live preference = storage.slot("flatter-a-crow-sound", false)
pub live is_on: Bool = @preference.value

// A browser allows sound only after a click or a key press, so this is made for the first note.
var audio: AudioContext? = none

// A note slides from one pitch to another. Pitches are in hertz, and times are in seconds.
data Note { from: F64, to: F64, delay: F64 = 0.0, length: F64 = 0.3, is_harsh: Bool = false }

const scale = [262.0, 294.0, 330.0, 392.0, 440.0, 523.0, 587.0, 659.0]

pub fn toggle() {
  @preference.set(not @is_on)
  play_word(0)
}

// Each run of four words starts a step higher than the last, until the scale runs out.
pub fn play_word(position: Int) {
  pitch = scale[position % 4 + position / 4 % 5]
  play(Note { from: pitch, to: pitch })
}

pub fn play_answer(mood: Mood) {
  for note in call_of(mood) { play(note) }
}

fn call_of(mood: Mood) -> List<Note> {
  caw = Note { from: 620.0, to: 380.0, length: 0.45, is_harsh: true }
  match mood {
    :watching | :preening => []
    :offended => [Note { from: 190.0, to: 90.0, is_harsh: true }]
    :waiting => [Note { from: 220.0, to: 220.0 }, Note { from: 247.0, to: 350.0, delay: 0.2 }]
    :pleased => [Note { from: 330.0, to: 247.0, length: 0.9 }]
    :singing => [caw, Note { ..caw, delay: 0.3, length: 0.8 }]
  }
}

fn play(note: Note) {
  if not @is_on { return }
  if @audio is none and window.supports("AudioContext") { @audio = AudioContext() }
  context = @audio else return
  start = context.current_time + note.delay
  end = start + note.length

  tone = OscillatorNode(context, type: if note.is_harsh { :sawtooth } else { :triangle })
  tone.frequency.set_value_at_time(note.from, start)
  tone.frequency.exponential_ramp_to_value_at_time(note.to, end)
  volume = GainNode(context)
  volume.gain.set_value_at_time(0.001, start)
  volume.gain.exponential_ramp_to_value_at_time(0.14, start + 0.02)
  volume.gain.exponential_ramp_to_value_at_time(0.001, end)

  tone.connect(volume)
  volume.connect(context.destination)
  tone.start(start)
  tone.stop(end)
}
