// The large picture of the yard.
import ./figures { Ghost, Ground, Piglet, Things }
import ./game
import ./motion { Pose, Scene, pose_on, scene_at }
import ./playhead
import ./scenery { Scenery }

pub view Stage() {
  live scene = scene_at(game.current.frames, game.steps, playhead.shown_time)
  live old_scene = scene_at(game.current.old_frames, game.steps, playhead.shown_time)

  <svg class="stage" viewBox={scenery.view_box} role="img" aria-label="The farmyard">
    <Scenery/>
    <Ground scene={@scene}/>
    <Trail poses={motion.trail(game.current.frames, @scene, playhead.moment)}/>
    <Things scene={@scene}/>
    <Ghost old_scene={@old_scene} scene={@scene}/>
    <Piglet scene={@scene}/>
    <Crashes scene={@scene}/>
  </svg>
}

// The trail fades toward its older end.
view Trail(poses: [Pose]) {
  for i in 1..poses.size {
    (from, to) = (poses[i - 1], poses[i])
    if from == to { continue }
    <line
      class="trail"
      x1={from.x}
      y1={from.y}
      x2={to.x}
      y2={to.y}
      opacity={1.0 - 0.11 * F64(poses.size - i)}
    />
  }
}

// Shouts over each nest in the step that smashes it. While the story plays, the shout stays for two
// more steps, so that it can be read.
view Crashes(scene: Scene) {
  live since = max(playhead.moment - (if playhead.is_playing { 3 } else { 1 }), 0)

  for i, nest in game.current.frames[@since].yard.nests key i {
    if nest.is_whole and not scene.is_nest_whole(i) {
      <g transform={pose_on(nest.at).transform()}><text class="crash" y="-48">"Crack!"</text></g>
    }
  }
}
