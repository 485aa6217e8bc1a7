// The large picture of the yard.
import ./figures { Ground, Piglet, Things }
import ./motion { Scene }
import ./scenery { Scenery }

pub view Stage(scene: Scene) {
  <svg class="stage" viewBox={scenery.view_box} role="img" aria-label="The farmyard">
    <Scenery/>
    <Ground scene={scene}/>
    <Things scene={scene}/>
    <Piglet scene={scene}/>
  </svg>
}
