// The keyboard's shortcuts.
import widgets/shortcuts { Command }
import ./game
import ./grid { Direction }
import ./hinting
import ./playhead
import ./story { step_count }
import ./workbench

pub type Action = play | back | forward | start | end | strike | restore_last | hint

pub const commands: List<Command<Action>> = [
  Command { id: :play, label: "Play or pause", keys: "p" },
  Command { id: :back, label: "Previous moment", keys: "left" },
  Command { id: :forward, label: "Next moment", keys: "right" },
  Command { id: :start, label: "Go to the start", keys: "home" },
  Command { id: :end, label: "Go to the end", keys: "end" },
  Command { id: :strike, label: "Strike or restore this step", keys: "x" },
  Command { id: :restore_last, label: "Restore the latest strike", keys: "z" },
  Command { id: :hint, label: "Hint", keys: "h" },
]

var listener = shortcuts.Listener()

pub fn press(event: KeyEvent) {
  wanted = @listener.press(event, commands) else return

  // A held key runs along the timeline, but it mustn't go on striking steps as they play.
  if event.repeat and wanted is not (:back | :forward) { return }

  match wanted {
    :play => playhead.play_or_pause()
    :back => playhead.jump_to(playhead.moment - 1)
    :forward => playhead.watch(playhead.moment + 1)
    :start => playhead.jump_to(0)
    :end => playhead.jump_to(step_count)
    :strike => game.toggle(playhead.moment, :under_step(playhead.moment))
    :restore_last => if game.current.struck.last() is some(step) {
      game.toggle(step, :under_step(step))
    }
    :hint => hinting.ask_for_hint()
  }
}

pub const workshop_commands: List<Command<Direction>> = [
  Command { id: :left, label: "Record a step left", keys: "left" },
  Command { id: :up, label: "Record a step up", keys: "up" },
  Command { id: :down, label: "Record a step down", keys: "down" },
  Command { id: :right, label: "Record a step right", keys: "right" },
]

pub fn press_in_workshop(event: KeyEvent) {
  claim never uses Storage.set except [workbench.change]

  direction = @listener.press(event, workshop_commands) else return
  if not event.repeat { workbench.record_step(direction) }
}
