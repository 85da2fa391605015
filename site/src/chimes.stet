// Each home has a note. After a reach, the homes that are left sound theirs, so the chord thins as
// the night goes on.
import browser
import ./homes { Home }

pub var is_on = false

// A browser allows sound only after a click or a key press, so this is made for the first note.
var audio: AudioContext? = none

// Every note goes through this, so that it can silence those that are still to finish.
var speaker: GainNode? = none

// The notes are from one pentatonic scale, and get lower with age.
table hertz(home: Home) -> F64 {
  :terrace => 659.26
  :bakery  => 493.88
  :boat    => 440.0
  :avenue  => 369.99
  :cottage => 293.66
  :annex   => 220.0
}

const major_chord = [0.5, 0.75, 1.0, 1.25, 1.5, 2.0]
const seconds_between_notes = 0.19
const seconds_to_fade = 3.5

// Stopping dead would make a click.
const seconds_to_hush = 0.02

pub fn toggle() {
  @is_on = not @is_on
  if @speaker.take() is some(sounding) {
    sounding.gain.set_target_at_time(0, sounding.context.current_time, seconds_to_hush)
  }
}

pub fn ring(standing: [Home]) { play(standing.map(hertz)) }

pub fn ring_in_morning(home: Home) { play(major_chord.map(ratio => ratio * hertz(home))) }

fn play(notes: [F64]) {
  if not @is_on { return }
  if @audio is none and window.supports("AudioContext") { @audio = AudioContext() }
  context = @audio else return
  output = @speaker else GainNode(context)
  output.connect(context.destination)
  @speaker = output
  for index, frequency in notes {
    start = context.current_time + F64(index) * seconds_between_notes
    tone = OscillatorNode(context, frequency: frequency, type: :sine)
    volume = GainNode(context, gain: 0)
    volume.gain.set_value_at_time(0, start)
    volume.gain.linear_ramp_to_value_at_time(0.08, start + 0.02)
    volume.gain.exponential_ramp_to_value_at_time(0.0001, start + seconds_to_fade)
    tone.connect(volume)
    volume.connect(output)
    tone.start(start)
    tone.stop(start + seconds_to_fade)
  }
}
