// The yard at every moment, with a button under each to strike or restore its step.
import icons { Icon }
import ./figures { Ghost, Ground, Miniature, Piglet, Things }
import ./game
import ./hinting
import ./motion { scene_at }
import ./narration
import ./playhead
import ./refusals { RefusalLine }
import ./story { smashes_at, step_count }
import ./symbols { Arrow }

pub view Timeline() {
  <ol class="timeline" aria-label="Timeline">
    <li id="moment-0" class="moment" class.showing={playhead.moment == 0}>
      <Thumbnail moment={0} label="Watch the start"/>
      <span class="start-label">"Start"</span>
    </li>
    for step in 1..=step_count {
      <StepCard step={step}/>
      if refusals.is_said(:under_step(step)) {
        <li class="refused-step"><RefusalLine at={:under_step(step)}/></li>
      }
    }
  </ol>
}

view StepCard(step: Int) {
  live is_struck = game.is_struck(step)
  live frames = game.current.frames
  live is_smash = smashes_at(@frames, step) > 0
  live is_blocked = @frames[step].deed is some(:blocked(_))

  <li
    id="moment-{step}"
    class="moment"
    class.showing={playhead.moment == step}
    class.struck={@is_struck}
    class.hinted={hinting.is_hinted(step)}
    class.piglet-is-high={@frames[step].yard.piglet.y < 2}
    class.changed={game.current.differs_at(step)}
  >
    <Thumbnail moment={step} label="Watch step {step}"/>
    if game.departure == step {
      <span class="flag departure"><Icon name={icons.split}/>"Departs"</span>
    } else if game.reunion == step {
      <span class="flag reunion"><Icon name={icons.merge}/>"Rejoins"</span>
    }
    if @is_smash {
      <span class="sticker smash">"Crack!"</span>
    } else if @is_blocked {
      <span class="sticker bump">"Bump"</span>
    }
    <button
      class="plain strike"
      aria-label={if @is_struck { "Restore step {step}" } else { "Strike step {step}" }}
      on.click={game.toggle(step, :under_step(step))}
    >
      <b>{step}</b>
      <Arrow direction={game.steps[step - 1]}/>
      <Icon class="tool" name={if @is_struck { icons.undo_2 } else { icons.scissors }}/>
    </button>
  </li>
}

view Thumbnail(moment: Int, label: Str) {
  live scene = scene_at(game.current.frames, game.steps, F64(moment))
  live old_scene = scene_at(game.current.old_frames, game.steps, F64(moment))

  <button
    class="plain thumbnail"
    aria-label={label}
    aria-description={narration.describe_moment(game.current.frames, game.steps, moment)}
    on.click={playhead.watch(moment)}
  >
    <Miniature>
      <Ground scene={@scene}/>
      <Things scene={@scene}/>
      <Ghost old_scene={@old_scene} scene={@scene}/>
      <Piglet scene={@scene}/>
    </Miniature>
  </button>
}
