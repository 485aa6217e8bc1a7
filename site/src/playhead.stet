// Which moment of the story is showing, and its playing forward.
import ./story { step_count }

const steps_a_second = 2.8
const fast_steps_a_second = 7.0

// Time is counted in steps, and runs on until it reaches `last_moment`.
var time = 0.0
var last_moment = 0
pub var is_fast = false

// The step that's being played, or else the one that has just been.
pub live moment = @time.ceil().to_int_clamped(0, step_count)
pub live is_playing = @moment < @last_moment
pub live has_ended = @time >= F64(step_count)

// For someone who has asked for less motion, each step is shown whole.
pub live shown_time = if @is_calm { F64(@moment) } else { @time }
var is_calm = false

// The setting can change at any time, so it's read whenever the story starts or moves on.
fn read_motion_setting() {
  @is_calm = Window.matches_media("(prefers-reduced-motion: reduce)")
}

task run_time {
  run while @time < F64(@last_moment)

  var last_frame = await Window.next_frame()
  loop {
    now = await Window.next_frame()
    read_motion_setting()

    // A hidden tab gets no frames, so a long gap counts as a short one.
    seconds = min(now - last_frame, 250.0) / 1000.0
    last_frame = now
    speed = if @is_fast { fast_steps_a_second } else { steps_a_second }
    @time = min(@time + seconds * speed, F64(@last_moment))
  }
}

pub fn jump_to(target: Int) {
  @last_moment = target.clamp(0, step_count)
  @time = F64(@last_moment)
}

// Plays one step, and stops.
pub fn watch(step: Int) {
  read_motion_setting()
  jump_to(step)
  if 1 <= step <= step_count { @time -= 0.999 }
}

pub fn play_from(step: Int) {
  watch(step)
  @last_moment = step_count
}

pub fn play_or_pause() {
  if @is_playing {
    @last_moment = @moment
  } else {
    play_from(if @moment == step_count { 1 } else { @moment + 1 })
  }
}

pub fn toggle_speed() { @is_fast = not @is_fast }
