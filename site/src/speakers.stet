// Plays a show's notes through Web Audio.
import browser
import random
import storage
import ./game
import ./rules/music { Note, Voice, notes_for }

live muted = storage.slot("five-singers.muted", false)
pub live is_muted = @muted.value

// A browser allows sound only after a click or a key press, so this is made for the first show.
var audio: AudioContext? = none

// A whole show is scheduled at once, through this node, so that unplugging it silences the lot.
var output: GainNode? = none

pub fn toggle() { @muted.set(not @is_muted) }

task accompany {
  restart on game.is_playing, @is_muted

  if @output.take() is some(playing) { playing.disconnect() }
  if not game.is_playing or @is_muted or not window.supports("AudioContext") { return }
  context = @audio else AudioContext()
  @audio = context
  _ = await context.resume() catch _ { return }
  schedule(context)
}

fn schedule(context: AudioContext) {
  show = game.show else panic("there's no show to accompany")
  volume = GainNode(context, gain: 0.6)
  volume.connect(context.destination)
  @output = volume
  hiss = white_noise()
  drop_time = context.current_time - F64(game.clock_ms) / 1000.0
  for note in notes_for(show.routine, show.release) {
    if note.ms < game.clock_ms { continue }
    play(context, note, drop_time + F64(note.ms) / 1000.0, hiss).connect(volume)
  }
}

// A tone has a wave's shape, and noise has the frequency that it's filtered around.
type Timbre = sine | triangle | sawtooth | noise(hertz: F64)

data Instrument { timbre: Timbre, loudness: F64, seconds: F64 }

table instrument(voice: Voice) -> Instrument {
  :stick     => Instrument { timbre: :triangle, loudness: 0.25, seconds: 0.08 }
  :kick      => Instrument { timbre: :sine, loudness: 0.6, seconds: 0.25 }
  :clap      => Instrument { timbre: :noise(1500.0), loudness: 0.35, seconds: 0.18 }
  :hat       => Instrument { timbre: :noise(9000.0), loudness: 0.12, seconds: 0.07 }
  :bass      => Instrument { timbre: :triangle, loudness: 0.35, seconds: 0.35 }
  :pad       => Instrument { timbre: :triangle, loudness: 0.08, seconds: 1.4 }
  :singer    => Instrument { timbre: :sine, loudness: 0.13, seconds: 1.0 }
  :big_chord => Instrument { timbre: :sawtooth, loudness: 0.09, seconds: 2.2 }
  :shutter   => Instrument { timbre: :noise(5000.0), loudness: 0.35, seconds: 0.7 }
}

// Returns the node that the note comes out of.
fn play(context: AudioContext, note: Note, start: F64, hiss: AudioBuffer) -> GainNode {
  Instrument { timbre, loudness, seconds } = instrument(note.voice)
  envelope = GainNode(context, gain: 0.0)
  envelope.gain.set_value_at_time(0.0, start)
  envelope.gain.linear_ramp_to_value_at_time(loudness, start + 0.008)
  envelope.gain.exponential_ramp_to_value_at_time(0.001, start + seconds)

  source: AudioScheduledSourceNode = match timbre {
    :noise(_) => AudioBufferSourceNode(context, buffer: hiss)
    :sine => tone(context, note, start, :sine)
    :triangle => tone(context, note, start, :triangle)
    :sawtooth => tone(context, note, start, :sawtooth)
  }

  filter = if timbre is :noise(hertz) {
    BiquadFilterNode(context, type: :bandpass, frequency: hertz)
  } else {
    BiquadFilterNode(context, type: :lowpass, frequency: 3000.0)
  }

  source.connect(filter)
  filter.connect(envelope)
  source.start(start)
  source.stop(start + seconds)
  envelope
}

fn tone(context: AudioContext, note: Note, start: F64, wave: OscillatorType) -> OscillatorNode {
  hertz = 440.0 * (F64(note.pitch - 69) / 12.0).exp2()
  oscillator = OscillatorNode(context, frequency: hertz, type: wave)

  // A kick drum is a tone whose pitch falls.
  if note.voice == :kick {
    oscillator.frequency.set_value_at_time(hertz, start)
    oscillator.frequency.exponential_ramp_to_value_at_time(40.0, start + 0.12)
  }

  oscillator
}

const samples = 44_100

fn white_noise() -> AudioBuffer {
  var rng = random.new(1)
  buffer = AudioBuffer(length: samples, sample_rate: samples)
  buffer.copy_to_channel(List.filled_by(samples, _ => F32(rng.float() * 2.0 - 1.0)), 0)
  buffer
}
