// The hush of the rake and the knock of a stone. They're silent until they're asked for.
import browser
import icons { Icon }
import random
import ./studio
import ./work

pub type Sound = scrape | knock

// Every sound starts here, so that a test can listen.
pub port Speaker {
  play(sound: Sound)
}

var is_on = false

// A browser only allows sound after a press, so these are made by the first one.
var audio: AudioContext? = none
var noise: AudioBuffer? = none

live is_scraping = work.phase == :raking and work.plan.step_at(work.progress)?.is_raking == true
live carried_to = studio.editor.carried()?.cell

fn toggle() {
  if @audio is none and window.supports("AudioContext") {
    @audio = AudioContext()
    @noise = gravel_noise()
  }

  @is_on = not @is_on
}

task scrape {
  run while @is_on and @is_scraping

  loop {
    Speaker.play(:scrape)

    // Waiting for a frame keeps a hidden tab quiet, where the gardener is standing still.
    await sleep(440ms)
    _ = await Window.next_frame()
  }
}

task knock {
  run while @is_on and @carried_to is not none
  restart on @carried_to

  Speaker.play(:knock)
}

pub data WebAudio {}

pub WebAudio is Speaker {
  fn play(self, sound: Sound) { synthesize(sound) }
}

fn synthesize(sound: Sound) {
  context = @audio else return
  match sound {
    :scrape => {
      source = AudioBufferSourceNode(context, buffer: @noise else return)
      filter =
        BiquadFilterNode(context, type: :bandpass, frequency: 1700 + Random.below(700), q: 0.7)
      source.connect(filter)
      play(context, source, filter, 0.09, 0.22, 0.9)
    }
    :knock => {
      tone = OscillatorNode(context, frequency: 130 + Random.below(50), type: :triangle)
      play(context, tone, tone, 0.2, 0.005, 0.14)
    }
  }
}

// A second of hiss, with the odd louder click of one pebble on another.
fn gravel_noise() -> AudioBuffer {
  var rng = random.new(1)
  samples =
    List.filled_by(22_050, _ => F32(rng.normal() * if rng.chance(0.01) { 0.9 } else { 0.2 }))
  buffer = AudioBuffer(length: samples.size, sample_rate: 22_050)
  buffer.copy_to_channel(Float32Array(samples), 0)
  buffer
}

// Starts a source, and has what comes from `output` swell and die away. The times are in seconds.
fn play(
  context: AudioContext,
  source: AudioScheduledSourceNode,
  output: AudioNode,
  peak: F64,
  swell: F64,
  length: F64,
) {
  now = context.current_time
  volume = GainNode(context)
  volume.gain.set_value_at_time(0.0, now)
  volume.gain.linear_ramp_to_value_at_time(peak, now + swell)
  volume.gain.exponential_ramp_to_value_at_time(0.001, now + length)
  output.connect(volume)
  volume.connect(context.destination)
  source.start(now)
  source.stop(now + length)
}

pub view SoundButton() {
  <button
    class="ghost icon"
    aria-label="Sound"
    data-tip="Sound"
    aria-pressed={@is_on}
    on.click={toggle()}
  >
    <Icon name={if @is_on { icons.volume_2 } else { icons.volume_x }}/>
  </button>
}
