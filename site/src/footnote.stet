// The words and buttons at the foot of the timeline. timeline.css moves a hint up beside its step.
import icons { Icon }
import ./game
import ./hinting
import ./narration
import ./save_warning { SaveWarning }
import ./symbols { Badge }

pub view Footnote() {
  <div class="footnote" class.hinting={hinting.hint is not none}>
    <div class="remarks">
      <p role="status">
        if game.current.is_won() { <b class="success">"Repaired! "</b> }
        {narration.describe_departure(game.current)}
      </p>
      if hinting.hint is none and game.departure is not none {
        <p class="key">
          <span class="ghost-piglet"><Badge sprite="piglet-side"/></span>
          "Purple moments have changed. The ghost follows the old story."
        </p>
      }
    </div>
    <div id="advice" class="advice">
      <p class="hint" role="status">
        if hinting.hint is some(hint) { {hint.words()} }
      </p>
      <button disabled={game.has_made_par} on.click={hinting.ask_for_hint()}>
        <Icon name={icons.lightbulb}/>
        if hinting.hint is some(:nudge(_)) { "Tell me more" } else { "Hint" }
      </button>
    </div>
    // Otherwise the warning floats at the foot of the window, where it could cover the hint.
    if hinting.hint is not none { <SaveWarning/> }
    <button
      class="restore-all"
      disabled={game.current.struck.is_empty()}
      on.click={game.restore_all()}
    >
      <Icon name={icons.undo_2}/>
      "Restore all"
    </button>
  </div>
}
