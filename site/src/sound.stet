// Wind, rain, chimes, splashes and thunder, which are all made in the browser.
import browser
import random
import ./motion/easing { ramp }
import ./motion/scenery { Happening }

// Any notes of a pentatonic scale sound well together. These are its semitones.
const scale = [0, 2, 4, 7, 9]
const lowest_note = 293.66

// A downpour has too many drops for each to have a note.
const seconds_between_plinks = 0.11

// Nor is each of a thrashing dragon's splashes heard.
const seconds_between_splashes = 0.25

// `wind`, `rain` and `thunder` are the volumes of three kinds of noise, which never stop playing.
data Band {
  context: AudioContext,
  noise: AudioBuffer,
  wind: AudioParam,
  rain: AudioParam,
  thunder: AudioParam,
}

// A browser allows sound only after a press, so this is made when it's first turned on.
var band: Band? = none
var last_plink = 0.0
var last_splash = (0.0, 0.0)
pub var is_on = false

pub fn toggle() {
  if @band is none and window.supports("AudioContext") { @band = assemble_band() }
  @is_on = not @is_on and @band is not none
}

fn assemble_band() -> Band {
  context = AudioContext()
  var rng = random.new(1)
  noise = AudioBuffer(length: 96_000, sample_rate: 48_000)
  noise.copy_to_channel(Float32Array(List.filled_by(96_000, _ => F32(rng.float() * 2.0 - 1.0))), 0)
  Band {
    context,
    noise,
    wind: start_noise(context, noise, :bandpass, 480),
    rain: start_noise(context, noise, :bandpass, 4200),
    thunder: start_noise(context, noise, :lowpass, 130),
  }
}

fn start_noise(
  context: AudioContext,
  noise: AudioBuffer,
  kind: BiquadFilterType,
  pitch: F64,
) -> AudioParam {
  source = AudioBufferSourceNode(context, buffer: noise, loop_value: true)
  filter = BiquadFilterNode(context, type: kind, frequency: pitch)
  volume = GainNode(context, gain: 0)
  source.connect(filter)
  filter.connect(volume)
  volume.connect(context.destination)
  source.start()
  volume.gain
}

// Call this on each frame, with the dragon's speed and the number of drops that are falling.
pub fn accompany(news: [Happening], speed: F64, raindrops: Int) {
  if not @is_on { return }
  players = @band else return
  now = players.context.current_time
  swell(players.wind, now, 0.16 * ramp(speed, 150, 1600))
  swell(players.rain, now, 0.07 * ramp(F64(raindrops), 0, 150).sqrt())
  for happening in news {
    match happening {
      :landing(across) => plink(players.context, across)
      :bloom(lotus) => chime(players.context, lotus, 0.16, 2.6)
      :thunder => swell(players.thunder, now, 1.8, fading: 0.5)
      :splash(force) => splash(players, force)
    }
  }
}

// A noise dies away unless it's kept up, so a page that's paused, hidden or muted falls silent.
fn swell(volume: AudioParam, now: F64, level: F64, fading: F64 = 0.1) {
  volume.cancel_scheduled_values(now)
  volume.set_target_at_time(level, now, 0.06)
  volume.set_target_at_time(0, now + 0.2, fading)
}

// Rain on the right of the river plays higher notes.
fn plink(context: AudioContext, across: F64) {
  if context.current_time < @last_plink + seconds_between_plinks { return }
  @last_plink = context.current_time
  chime(context, 3 + (across * 6.0).to_int_clamped(0, 6) + Random.below(5), 0.05, 0.7)
}

// A puff of noise, which dulls as it dies away.
fn splash(players: Band, force: F64) {
  (context, now) = (players.context, players.context.current_time)

  // A flick of the tail mustn't take the head's turn.
  (last_time, last_force) = @last_splash
  if now < last_time + seconds_between_splashes and force < 2.0 * last_force { return }
  @last_splash = (now, force)

  source = AudioBufferSourceNode(context, buffer: players.noise)
  filter = BiquadFilterNode(context, type: :bandpass, frequency: 2200)
  filter.frequency.set_target_at_time(600, now, 0.15)
  volume = GainNode(context, gain: 0)
  volume.gain.set_target_at_time(0.4 * force, now, 0.012)
  volume.gain.set_target_at_time(0, now + 0.07, 0.14)
  source.connect(filter)
  filter.connect(volume)
  volume.connect(context.destination)
  source.start(now, F64(Random.below(100)) / 100.0, 1)
}

fn chime(context: AudioContext, note: Int, level: F64, seconds: F64) {
  now = context.current_time
  tone = OscillatorNode(context, frequency: pitch_of(note), type: :triangle)
  volume = GainNode(context, gain: 0)
  volume.gain.set_target_at_time(level, now, 0.003)
  volume.gain.set_target_at_time(0, now + 0.015, seconds / 6.0)
  tone.connect(volume)
  volume.connect(context.destination)
  tone.start(now)
  tone.stop(now + seconds)
}

fn pitch_of(note: Int) -> F64 {
  semitones = note / scale.size * 12 + scale[note % scale.size]
  lowest_note * (F64(semitones) / 12.0).exp2()
}

expect pitch_of(3).is_near(440, 0.1) and pitch_of(8).is_near(880, 0.1)
