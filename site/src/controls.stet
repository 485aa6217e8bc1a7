// The controls under the large picture, and the words for the moment that it shows.
import icons { Icon }
import ./game
import ./narration
import ./playhead
import ./story { step_count }

pub view Transport() {
  <div class="transport">
    <button class="primary play" on.click={playhead.play_or_pause()}>
      if playhead.is_playing {
        <Icon name={icons.pause}/>
        "Pause"
      } else if playhead.moment == step_count {
        <Icon name={icons.rotate_ccw}/>
        "Replay"
      } else {
        <Icon name={icons.play}/>
        "Play"
      }
    </button>
    <button
      class="ghost icon"
      aria-label="Previous moment"
      data-tip="Previous moment"
      data-tip-keys="←"
      on.click={playhead.jump_to(playhead.moment - 1)}
    >
      <Icon name={icons.step_back}/>
    </button>
    <input
      type="range"
      aria-label="Moment"
      min="0"
      max={step_count}
      value={playhead.moment}
      on.input={playhead.jump_to(value)}
    />
    <button
      class="ghost icon"
      aria-label="Next moment"
      data-tip="Next moment"
      data-tip-keys="→"
      on.click={playhead.watch(playhead.moment + 1)}
    >
      <Icon name={icons.step_forward}/>
    </button>
    <button
      class="ghost icon"
      aria-label="Play fast"
      data-tip="Play fast"
      aria-pressed={playhead.is_fast}
      on.click={playhead.toggle_speed()}
    >
      <Icon name={icons.rabbit}/>
    </button>
  </div>
}

pub view Caption() {
  <p class="caption">
    <b>
      if playhead.moment == 0 { "Start" } else { "Step {playhead.moment}" }
    </b>
    <span>{narration.describe_moment(game.current.frames, game.steps, playhead.moment)}</span>
  </p>
}

// Strikes or restores the step that's showing.
pub view StrikeButton() {
  <button
    class="strike-this"
    disabled={playhead.moment == 0}
    on.click={game.toggle(playhead.moment, :in_caption)}
  >
    if game.is_struck(playhead.moment) {
      <Icon name={icons.undo_2}/>
      "Restore this step"
    } else {
      <Icon name={icons.scissors}/>
      "Strike this step"
    }
  </button>
}
