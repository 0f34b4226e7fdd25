// The game's sounds, which are all made from tones and filtered noise.
import browser
import random
import storage
import ./rules/cues { Cue }

// A pentatonic scale, so that any streak of threadings is in tune.
const chimes = [523.3, 587.3, 659.3, 784.0, 880.0, 1046.5, 1174.7, 1318.5]

data Speaker { context: AudioContext, noise: AudioBuffer }

var speaker: Speaker? = none

live sound_setting = storage.slot("sound", true)
pub live is_on = @sound_setting.value

pub fn toggle() { @sound_setting.set(not @is_on) }

// A browser allows sound only after a click or a key press, so call this from one.
pub fn wake() {
  if @speaker is not none or not window.supports("AudioContext") { return }

  context = AudioContext()
  samples = 44_100
  noise = context.create_buffer(1, samples, samples)
  var generator = random.new(1)
  noise.copy_to_channel(
    Float32Array(List.filled_by(samples, _ => F32(generator.float() * 2.0 - 1.0))),
    0,
  )
  @speaker = Speaker { context, noise }
}

pub fn play(cue: Cue) {
  if @is_on and @speaker is not none { Sound.start(cue) }
}

// Every sound starts here, so a test can listen in the browser's place.
pub port Sound {
  start(cue: Cue)
}

pub data WebAudio {}

pub WebAudio is Sound {
  fn start(self, cue: Cue) { woken().sound(cue) }
}

fn woken() -> Speaker {
  @speaker else panic("only a speaker that has been woken is played")
}

fn Speaker.sound(self, cue: Cue) {
  match cue {
    :count => @tone(440.0, 0.2, 0.12)
    :chuff => @hiss(500.0, 0.25, 0.1)
    :puff => @hiss(260.0, 0.7, 0.4)
    :threading(streak) => {
      @tone(chimes[min(streak, chimes.size - 1)], 0.9, 0.14)
      @hiss(2200.0, 0.5, 0.1)
    }
    :leap(points) => {
      // Two notes swoop up an octave, from higher the more it scores.
      for pitch in [chimes[points] / 2.0, chimes[points]] { @tone(pitch, 0.4, 0.13, bend: 2.0) }
    }
    :cleared => for pitch in [1046.5, 1568.0] { @tone(pitch, 1.3, 0.08) }
    :missed => for pitch in [146.8, 155.6] { @tone(pitch, 0.6, 0.2, bend: 0.7) }
    :whistle => {
      for pitch in [587.3, 740.0, 880.0] { @tone(pitch, 1.8, 0.07, bend: 1.04) }
      @hiss(1500.0, 0.9, 0.15)
    }
    :sigh => @tone(392.0, 1.8, 0.15, bend: 0.4)
  }
}

// The pitch slides to `bend` times what it was.
fn Speaker.tone(self, pitch: F64, seconds: F64, loudness: F64, bend: F64 = 1.0) {
  now = @context.current_time
  tone = OscillatorNode(@context, type: :triangle)
  tone.frequency.set_value_at_time(pitch, now)
  tone.frequency.exponential_ramp_to_value_at_time(pitch * bend, now + seconds)
  tone.connect(@envelope(seconds, loudness))
  tone.start(now)
  tone.stop(now + seconds)
}

fn Speaker.hiss(self, pitch: F64, seconds: F64, loudness: F64) {
  source = AudioBufferSourceNode(@context, buffer: @noise)
  filter = BiquadFilterNode(@context, type: :bandpass, frequency: pitch)
  source.connect(filter)
  filter.connect(@envelope(seconds, loudness))
  source.start()
  source.stop(@context.current_time + seconds)
}

fn Speaker.envelope(self, seconds: F64, loudness: F64) -> GainNode {
  now = @context.current_time
  volume = GainNode(@context)
  volume.gain.set_value_at_time(0.0, now)
  volume.gain.linear_ramp_to_value_at_time(loudness, now + 0.015)
  volume.gain.exponential_ramp_to_value_at_time(0.001, now + seconds)
  volume.connect(@context.destination)
  volume
}
