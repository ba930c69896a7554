// Each color has its own notes, so a road that's being taken over can be heard.
import browser
import json { Json }
import storage
import ./color { Color }
import ./messages
import ./race { Ending }

data Settings { is_muted: Bool = false }
Settings is Json

live settings = storage.slot("sound", Settings {}, shows_notice: false)
pub live is_muted = @settings.value.is_muted

// A browser allows sound only after a click or a key press, so this is made for the first note.
var audio: AudioContext? = none

pub fn toggle() {
  @settings.set(Settings { is_muted: not @is_muted })
  messages.note_save(:sound, @settings.has_failed)
}

// Notes are in semitones above middle C. These are all in one pentatonic scale, so any order is a
// tune.
table notes_of(color: Color) -> (Int, Int) {
  :red    => (12, 16)
  :yellow => (7, 9)
  :green  => (-5, 0)
  :blue   => (19, 21)
}

pub fn bead(color: Color, number: Int) {
  (low, high) = notes_of(color)
  play(if number % 2 == 0 { low } else { high }, slide: if color == :yellow { 12 } else { 0 })
}

pub fn count(is_go: Bool) {
  play(if is_go { 12 } else { 0 })
}

pub fn fall() { play(7, slide: -24, seconds: 0.8) }

pub fn ending(outcome: Ending) {
  tune = if outcome == :finished { [0, 7, 12, 16] } else { [3, 0, -4, -9] }
  for i, note in tune { play(note, seconds: 0.7, delay: 0.14 * F64(i)) }
}

fn play(note: Int, slide: Int = 0, seconds: F64 = 0.3, delay: F64 = 0.0) {
  if @is_muted { return }
  if @audio is none and window.supports("AudioContext") { @audio = AudioContext() }
  context = @audio else return
  start = context.current_time + delay

  tone = OscillatorNode(context, type: :triangle)
  tone.frequency.set_value_at_time(frequency(note), start)
  tone.frequency.exponential_ramp_to_value_at_time(frequency(note + slide), start + seconds)
  volume = GainNode(context)
  volume.gain.set_value_at_time(0.0, start)
  volume.gain.linear_ramp_to_value_at_time(0.12, start + 0.008)
  volume.gain.exponential_ramp_to_value_at_time(0.001, start + seconds)
  tone.connect(volume)
  volume.connect(context.destination)
  tone.start(start)
  tone.stop(start + seconds)
}

fn frequency(note: Int) -> F64 { 261.63 * (F64(note) / 12.0).exp2() }
