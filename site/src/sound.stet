// The shell is also a music box. Each chamber has a note, which is higher for a smaller chamber,
// and is muffled while the chamber is flooded.
import browser
import ./rules/session { Event }
import ./rules/shell { Shell }

const lowest_note = 220.0

// The semitones of a pentatonic scale, in which any run of notes sounds well.
const scale = [0, 3, 5, 7, 10]

var audio: AudioContext? = none

// A browser allows sound only after a click or a key press, so call this from one.
pub fn wake() {
  if @audio is none and window.supports("AudioContext") { @audio = AudioContext() }
}

pub fn play(event: Event, shell: Shell) {
  pitch = note(shell.valve)
  match event {
    :beat if shell.fills[shell.valve] == :empty => chime(pitch, 0.05, 0.0)
    :beat => sound(Tone { from: pitch, to: pitch, volume: 0.05, seconds: 0.18 })
    :pulse => sound(Tone { from: 95.0, to: 48.0, volume: 0.1, seconds: 0.45 })
    :pressed(:full) =>
      sound(Tone { from: pitch * 1.5, to: pitch * 0.4, volume: 0.18, seconds: 0.3 })
    :pressed(:empty) =>
      sound(Tone { from: pitch * 0.6, to: pitch * 2.0, volume: 0.16, seconds: 0.3 })
    :caught(_) => for i in 0..4 {
      chime(note(shell.fills.size - 3 + 2 * i), 0.09, 0.08 * F64(i))
    }
    :missed => sound(Tone { from: 196.0, to: 147.0, volume: 0.1, seconds: 0.7, wave: :triangle })
    :scraped => sound(Tone { from: 70.0, to: 38.0, volume: 0.12, seconds: 0.35, wave: :sawtooth })
  }
}

fn note(step: Int) -> F64 {
  semitones = 12 * (step / scale.size) + scale[step % scale.size]
  lowest_note * (F64(semitones) / 12.0).exp2()
}

fn chime(pitch: F64, volume: F64, delay: F64) {
  sound(Tone { from: pitch, to: pitch, volume, seconds: 1.1, delay })
  sound(Tone { from: pitch * 3.0, to: pitch * 3.0, volume: volume / 4.0, seconds: 0.35, delay })
}

// A tone slides from one pitch to another as it dies away.
pub data Tone {
  from: F64,
  to: F64,
  volume: F64,
  seconds: F64,
  delay: F64 = 0.0,
  wave: OscillatorType = :sine,
}

// Every tone goes through this, so that a test can listen.
pub port Speaker {
  start(tone: Tone)
}

fn sound(tone: Tone) { Speaker.start(tone) }

pub data WebAudio {}

pub WebAudio is Speaker {
  fn start(self, tone: Tone) { synthesize(tone) }
}

fn synthesize(tone: Tone) {
  context = @audio else return
  start = context.current_time + tone.delay
  end = start + tone.seconds

  source = OscillatorNode(context, type: tone.wave)
  source.frequency.set_value_at_time(tone.from, start)
  source.frequency.exponential_ramp_to_value_at_time(tone.to, end)

  envelope = GainNode(context, gain: 0.0)
  envelope.gain.set_value_at_time(0.0001, start)
  envelope.gain.exponential_ramp_to_value_at_time(tone.volume, start + 0.008)
  envelope.gain.exponential_ramp_to_value_at_time(0.0001, end)

  source.connect(envelope)
  envelope.connect(context.destination)
  source.start(start)
  source.stop(end)
}
