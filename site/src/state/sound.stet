// A few small noises, made from plain tones.
import browser
import storage

pub type Noise = crack | thud | cheer

// A tone slides from one pitch to another, in hertz. Its times are in seconds.
data Tone { delay: F64 = 0.0, length: F64, from: F64, to: F64, volume: F64 }

table tones_of(noise: Noise) -> List<Tone> {
  :crack => [
    Tone { length: 0.04, from: 2400.0, to: 500.0, volume: 0.14 },
    Tone { delay: 0.03, length: 0.07, from: 1500.0, to: 180.0, volume: 0.18 },
  ]
  :thud  => [Tone { length: 0.18, from: 170.0, to: 55.0, volume: 0.4 }]
  :cheer => [
    Tone { length: 0.4, from: 523.0, to: 523.0, volume: 0.15 },
    Tone { delay: 0.12, length: 0.4, from: 659.0, to: 659.0, volume: 0.15 },
    Tone { delay: 0.24, length: 0.9, from: 784.0, to: 784.0, volume: 0.15 },
  ]
}

live setting = storage.slot("mail-me-a-house.muted", false)
pub live is_muted = @setting.value

// A browser allows sound only after a click or a key press, so this is made for the first noise.
var audio: AudioContext? = none

pub fn toggle() { @setting.set(not @is_muted) }

pub fn play(noise: Noise) {
  if @is_muted or not window.supports("AudioContext") { return }
  Speaker.play(noise)
}

// The tests put a speaker of their own in the browser's place, to hear what's played.
pub port Speaker {
  play(noise: Noise)
}

pub data BrowserSpeaker {}

pub BrowserSpeaker is Speaker {
  fn play(self, noise: Noise) { play_tones(noise) }
}

fn play_tones(noise: Noise) {
  context = @audio else AudioContext()
  @audio = context
  for tone in tones_of(noise) { play_tone(context, tone) }
}

fn play_tone(context: AudioContext, tone: Tone) {
  start = context.current_time + tone.delay
  end = start + tone.length
  wave = OscillatorNode(context, type: :triangle)
  wave.frequency.set_value_at_time(tone.from, start)
  wave.frequency.exponential_ramp_to_value_at_time(tone.to, end)
  volume = GainNode(context)
  volume.gain.set_value_at_time(tone.volume, start)
  volume.gain.exponential_ramp_to_value_at_time(0.001, end)
  wave.connect(volume)
  volume.connect(context.destination)
  wave.start(start)
  wave.stop(end)
}
