// The boat's noises, all of which are synthesized.
import browser
import random
import ./rules/dredger { spray_rate }
import ./rules/sandworks { hopper_capacity }
import ./rules/voyage { Voyage }

// The hiss and the drone never stop, and are turned up and down.
pub type Speaker {
  context: AudioContext,
  hiss: GainNode,
  grinding: GainNode,
  drone: GainNode,
  pump: OscillatorNode,
}

// A browser only allows this after a click or a key press.
pub fn open_speaker() -> Speaker? {
  if not window.supports("AudioContext") { return none }
  context = AudioContext()
  noise = white_noise(context)
  pump = OscillatorNode(context, type: :sawtooth)
  pump.start()
  Speaker {
    context,
    hiss: silent_channel(context, noise, :bandpass, 1500.0),
    grinding: silent_channel(context, noise, :lowpass, 170.0),
    drone: silent_channel(context, pump, :lowpass, 260.0),
    pump,
  }
}

fn white_noise(context: AudioContext) -> AudioBufferSourceNode {
  var rng = random.new(1), samples = List<F32>()
  for _ in 0..88_200 { samples.push(F32(rng.float() * 2.0 - 1.0)) }

  buffer = AudioBuffer(length: samples.size, sample_rate: 44_100)
  buffer.copy_to_channel(Float32Array(samples), 0)
  source = AudioBufferSourceNode(context, buffer: buffer, loop_value: true)
  source.start()
  source
}

fn silent_channel(
  context: AudioContext,
  source: AudioNode,
  type: BiquadFilterType,
  frequency: F64,
) -> GainNode {
  filter = BiquadFilterNode(context, type: type, frequency: frequency)
  volume = GainNode(context, gain: 0)
  source.connect(filter)
  filter.connect(volume)
  volume.connect(context.destination)
  volume
}

// The pump's note rises as the hopper fills, so a player can hear the load without looking.
pub fn Speaker.follow(self, voyage: Voyage) {
  dredger = voyage.dredger
  scraping = if voyage.sounding().is_aground() { dredger.boat.velocity.length() } else { 0.0 }
  @ease(@hiss.gain, 0.14 * F64(dredger.flow) / F64(spray_rate))
  @ease(@grinding.gain, min(0.5 * (scraping + voyage.knock), 1.2))
  @ease(@drone.gain, if dredger.intake > 0 { 0.06 } else { 0.0 })
  @ease(@pump.frequency, 55.0 + 55.0 * F64(voyage.works.aboard) / F64(hopper_capacity))
}

pub fn Speaker.hush(self) {
  for channel in [@hiss, @grinding, @drone] { @ease(channel.gain, 0.0) }
}

fn Speaker.ease(self, setting: AudioParam, value: F64) {
  setting.set_target_at_time(value, @context.current_time, 0.05)
}

pub fn Speaker.sound_horn(self) {
  for frequency in [147.0, 185.0] { @play_note(frequency, 0.0, 1.8) }
}

// One rising note for each star.
pub fn Speaker.ring_stars(self, stars: Int) {
  for star, frequency in [523.3, 659.3, 784.0][..stars] {
    @play_note(frequency, 0.18 * F64(star), 1.1)
  }
}

fn Speaker.play_note(self, frequency: F64, delay: F64, seconds: F64) {
  start = @context.current_time + delay
  tone = OscillatorNode(@context, frequency: frequency, type: :triangle)
  volume = GainNode(@context, gain: 0)
  volume.gain.set_value_at_time(0, start)
  volume.gain.linear_ramp_to_value_at_time(0.2, start + 0.03)
  volume.gain.exponential_ramp_to_value_at_time(0.001, start + seconds)
  tone.connect(volume)
  volume.connect(@context.destination)
  tone.start(start)
  tone.stop(start + seconds)
}
