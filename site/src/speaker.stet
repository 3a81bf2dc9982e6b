// A small synthesizer, which makes tones and a rushing noise.
import browser
import random

// Tests listen in on this.
pub port Audio {
  wake()
  set_rush(loudness: F64)
  play(pitches: [F64], seconds_each: F64)
}

// The page is silent until it has been woken.
var output: Speaker? = none

pub data WebAudio {}

pub WebAudio is Audio {
  fn wake(self) {
    if speaker.output is none and window.supports("AudioContext") { speaker.output = Speaker() }
  }

  fn set_rush(self, loudness: F64) {
    if speaker.output is some(output) { output.set_rush(loudness) }
  }

  fn play(self, pitches: [F64], seconds_each: F64) {
    if speaker.output is some(output) { output.play(pitches, seconds_each) }
  }
}

type Speaker { context: AudioContext, rush: GainNode }

fn Speaker.new() -> Speaker {
  context = AudioContext()
  noise = AudioBufferSourceNode(context, buffer: white_noise(), loop_value: true)
  muffler = BiquadFilterNode(context, frequency: 360, type: :lowpass)
  rush = GainNode(context, gain: 0)
  noise.connect(muffler)
  muffler.connect(rush)
  rush.connect(context.destination)
  noise.start()
  Speaker { context, rush }
}

fn white_noise() -> AudioBuffer {
  var rng = random.new(0)
  samples = List.filled_by(88_200, _ => F32(2.0 * rng.float() - 1.0))
  buffer = AudioBuffer(length: samples.size, sample_rate: 44_100)
  buffer.copy_to_channel(samples, 0)
  buffer
}

fn Speaker.set_rush(self, loudness: F64) {
  @rush.gain.set_target_at_time(loudness, @context.current_time, 0.15)
}

// Plays the pitches one after another.
fn Speaker.play(self, pitches: [F64], seconds_each: F64) {
  for i, pitch in pitches {
    start = @context.current_time + F64(i) * seconds_each
    end = start + 2.5 * seconds_each
    tone = OscillatorNode(@context, frequency: pitch, type: :triangle)
    volume = GainNode(@context)
    volume.gain.set_value_at_time(0.16, start)
    volume.gain.exponential_ramp_to_value_at_time(0.001, end)
    tone.connect(volume)
    volume.connect(@context.destination)
    tone.start(start)
    tone.stop(end)
  }
}
