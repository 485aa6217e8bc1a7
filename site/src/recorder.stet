// The workshop's controls for recording steps, and for going back over them.
import ./grid { Direction }
import ./inventing { Inventing }
import ./narration
import ./playhead
import ./refusals { RefusalLine }
import ./story { smashes_at, step_count }
import ./symbols { Arrow }
import ./workbench

const arrows: List<Direction> = [:left, :up, :down, :right]

pub view Recorder() {
  live steps = workbench.draft.design.steps
  live number = workbench.moment
  live picked = if @number == 0 { "a step" } else { "step {@number}" }

  <div class="step-tools">
    <Pad label="Record" is_enabled={true} on.pick={workbench.record_step(value)}/>
    <Inventing/>
  </div>
  <RefusalLine at={:under_recording}/>
  <ol class="strip" aria-label="Steps">
    for moment in 0..=step_count {
      <li>
        if moment <= @steps.size { <StepButton moment={moment}/> }
      </li>
    }
  </ol>
  <input
    type="range"
    aria-label="Moment"
    min="0"
    max={@steps.size}
    value={@number}
    on.input={playhead.jump_to(value)}
    on.keydown={if event.key.starts_with("Arrow") { event.stop_propagation() }}
  />
  <div class="step-tools">
    <Pad
      label="Change {@picked} to"
      is_enabled={@number > 0}
      on.pick={workbench.change_step(@number, value)}
    />
    <Pad
      label="Insert before {@picked}"
      is_enabled={@number > 0}
      on.pick={workbench.insert_step(@number, value)}
    />
    <button disabled={@number == 0} on.click={workbench.remove_step(@number)}>
      "Remove {@picked}"
    </button>
  </div>
  <RefusalLine at={:under_editing}/>
}

view Pad(label: Str, is_enabled: Bool, on.pick: Direction) {
  <div class="pad">
    <span>{label}</span>
    for direction in arrows {
      <button
        class="icon"
        aria-label="{label} {direction.name}"
        disabled={not is_enabled}
        on.click={on.pick(direction)}
      >
        <Arrow direction={direction}/>
      </button>
    }
  </div>
}

// Tab passes over these, since the slider does the same in one stop.
view StepButton(moment: Int) {
  live frames = workbench.frames

  <button
    class="plain"
    class.smash={smashes_at(@frames, moment) > 0}
    tabindex="-1"
    aria-label={if moment == 0 { "Watch the start" } else { "Watch step {moment}" }}
    aria-description={narration.describe_moment(@frames, workbench.draft.design.steps, moment)}
    aria-current={moment == workbench.moment}
    on.click={playhead.watch(moment)}
  >
    if moment == 0 {
      "Start"
    } else {
      {moment}
      <Arrow direction={workbench.draft.design.steps[moment - 1]}/>
    }
  </button>
}
