// The player's attempt at the rampage that's open.
import router
import ./navigation
import ./playhead
import ./progress { Change }
import ./refusals { Place }
import ./scorebook

// The strikes are kept only in what's saved, so that every tab has the same ones.
pub live current = scorebook.progress.resume(navigation.chosen)

pub live steps = navigation.chosen.rampage.recording.steps
pub live has_made_par = @current.is_won() and @current.struck.size <= @current.rampage.par()
pub live departure = @current.departure()
pub live reunion = @current.reunion()

pub fn is_struck(step: Int) -> Bool { @current.struck.has(step) }

// Strikes a step or restores it, and replays the story from there. A refusal is said at `place`.
pub fn toggle(step: Int, place: Place) {
  change: Change = if is_struck(step) { :restore(step) } else { :strike(step) }
  scorebook.apply(change, navigation.chosen) catch error {
    if error == :no_strikes_left {
      refusals.say("No strikes left. Restore a step first.", place)
    }

    return
  }

  playhead.play_from(step)
}

pub fn restore_all() {
  scorebook.apply(:restore_all, navigation.chosen)
  playhead.jump_to(0)
}

task drop_refusal_after_restoring {
  run while @current.strikes_left() > 0

  refusals.withdraw(:strike)
}

task drop_refusal_after_leaving {
  restart on router.url

  refusals.withdraw(:strike)
}
