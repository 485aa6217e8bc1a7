// Plays the farmyard's noises, once they've been switched on.
import browser
import icons { Icon }
import ./address
import ./game
import ./noises { Noise, noise_at }
import ./playhead

var is_on = false

// A browser allows sound only after a press, so this is made when the sound is switched on.
var audio: AudioContext? = none

task follow_story {
  run while @is_on and not address.is_workshop()
  restart on playhead.moment, game.current.struck

  if noise_at(game.current.frames, playhead.moment) is some(noise) { play(noise) }
}

fn play(noise: Noise) {
  context = @audio else return
  (start, end) = (context.current_time, context.current_time + noise.seconds)
  tone = OscillatorNode(context, type: if noise.is_harsh { :sawtooth } else { :triangle })
  tone.frequency.set_value_at_time(noise.from_hertz, start)
  tone.frequency.exponential_ramp_to_value_at_time(noise.to_hertz, end)

  volume = GainNode(context)
  volume.gain.set_value_at_time(if noise.is_harsh { 0.08 } else { 0.16 }, start)
  volume.gain.exponential_ramp_to_value_at_time(0.004, end)

  tone.connect(volume)
  volume.connect(context.destination)
  tone.start(start)
  tone.stop(end)
}

fn toggle() {
  if @audio is none and window.supports("AudioContext") { @audio = AudioContext() }
  @is_on = not @is_on
}

pub view SoundButton() {
  <button
    class="ghost icon"
    aria-label="Sound"
    data-tip="Sound"
    aria-pressed={@is_on}
    on.click={toggle()}
  >
    <Icon name={if @is_on { icons.volume_2 } else { icons.volume_x }}/>
  </button>
}
