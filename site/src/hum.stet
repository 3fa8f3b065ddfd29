// The sound of the hive. A queenless colony roars, out of tune, and a content one hums a chord.
import browser
import ./game

const loudness = 0.035

// Each voice's pitch in hertz, when every bee rejects the queen and when every bee accepts her.
const voices = [(233.0, 110.0), (247.0, 165.0), (262.0, 220.4), (331.0, 277.2)]

pub var is_on = false

// A browser allows sound only after a click, so this is made by the first one.
var audio: AudioContext? = none

pub fn toggle() {
  if @audio is none and window.supports("AudioContext") { @audio = AudioContext() }
  @is_on = not @is_on and @audio is not none
}

task play {
  run while @is_on

  context = @audio else return
  loop {
    if game.is_running and Window.is_visible() { swell(context, harmony()) }
    await sleep(500ms)
  }
}

fn harmony() -> F64 {
  F64(game.hive.accepting_count()) / F64(max(game.hive.colony.workers.size, 1))
}

// The hum is a chain of overlapping swells, so it dies away by itself whenever they stop.
fn swell(context: AudioContext, content: F64) {
  now = context.current_time
  volume = GainNode(context)
  volume.gain.set_value_at_time(0.0, now)
  volume.gain.linear_ramp_to_value_at_time(loudness, now + 0.7)
  volume.gain.linear_ramp_to_value_at_time(0.0, now + 1.4)
  volume.connect(context.destination)
  muffle = BiquadFilterNode(context, frequency: 1100.0 - 650.0 * content)
  muffle.connect(volume)

  for (angry, calm) in voices {
    tone = OscillatorNode(context, frequency: angry + (calm - angry) * content, type: :sawtooth)
    tone.connect(muffle)
    tone.start(now)
    tone.stop(now + 1.4)
  }
}
