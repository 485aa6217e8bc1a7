// The words and buttons at the foot of the timeline.
import icons { Icon }
import ./game
import ./narration
import ./scoreboard { Badge }

pub view Footnote() {
  <div class="footnote">
    <div>
      <p role="status">
        if game.current.is_won() { <b class="success">"Repaired! "</b> }
        {narration.describe_departure(game.current)}
      </p>
      if game.departure is not none {
        <p class="key">
          <span class="ghost-piglet"><Badge sprite="piglet-side"/></span>
          "Purple moments have changed. The ghost follows the old story."
        </p>
      }
    </div>
    <div class="buttons">
      <button disabled={game.current.struck.is_empty()} on.click={game.restore_all()}>
        <Icon name={icons.undo_2}/>
        "Restore all"
      </button>
    </div>
  </div>
}
