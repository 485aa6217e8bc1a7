// The rampage that's being played, and the player's attempt at it.
import widgets/toasts
import ./attempt { Attempt }
import ./chapters { chapters }
import ./playhead

pub var current = Attempt(chapters[0].rampage())

pub live steps = @current.rampage.recording.steps
pub live departure = @current.departure()
pub live reunion = @current.reunion()

pub fn is_struck(step: Int) -> Bool { @current.struck.has(step) }

// Strikes a step or restores it, and replays the story from there.
pub fn toggle(step: Int) {
  if is_struck(step) {
    @current.restore(step)
  } else {
    @current.strike(step) catch refusal {
      if refusal == :no_strikes_left { toasts.show("No strikes left. Restore a step first.") }
      return
    }
  }

  playhead.play_from(step)
}

pub fn restore_all() {
  @current = Attempt(@current.rampage)
  playhead.jump_to(0)
}
