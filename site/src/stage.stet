// The large picture of the yard.
import ./figures { Ground, Piglet, Things }
import ./game
import ./motion { scene_at }
import ./playhead
import ./scenery { Scenery }

pub view Stage() {
  live scene = scene_at(game.current.frames, game.steps, playhead.shown_time)

  <svg class="stage" viewBox={scenery.view_box} role="img" aria-label="The farmyard">
    <Scenery/>
    <Ground scene={@scene}/>
    <Things scene={@scene}/>
    <Piglet scene={@scene}/>
  </svg>
}
