// The large picture of the yard.
import ./figures { Ghost, Ground, Piglet, Things }
import ./grid { Direction }
import ./motion { Pose, Scene, pose_on, scene_at }
import ./playhead
import ./scenery { Scenery }
import ./story { Frame }

pub view Stage(frames: [Frame], old_frames: [Frame], steps: [Direction]) {
  // A draft's story may end before the playhead.
  live moment = min(playhead.moment, steps.size)
  live time = min(playhead.shown_time, F64(steps.size))
  live scene = scene_at(frames, steps, @time)
  live old_scene = scene_at(old_frames, steps, @time)

  <svg class="stage" viewBox={scenery.view_box} role="img" aria-label="The farmyard">
    <Scenery/>
    <Ground scene={@scene}/>
    <Trail poses={motion.trail(frames, @scene, @moment)}/>
    <Things scene={@scene}/>
    <Ghost old_scene={@old_scene} scene={@scene}/>
    <Piglet scene={@scene}/>
    <Crashes frames={frames} moment={@moment} scene={@scene}/>
  </svg>
}

// The trail fades toward its older end.
view Trail(poses: [Pose]) {
  for i in 1..poses.size {
    (from, to) = (poses[i - 1], poses[i])
    if from == to { continue }
    <line
      class="trail"
      x1={from.x}
      y1={from.y}
      x2={to.x}
      y2={to.y}
      opacity={1.0 - 0.11 * F64(poses.size - i)}
    />
  }
}

// Shouts over each nest in the step that smashes it. While the story plays, the shout stays for two
// more steps, so that it can be read.
view Crashes(frames: [Frame], moment: Int, scene: Scene) {
  live since = max(moment - (if playhead.is_playing { 3 } else { 1 }), 0)

  for i, nest in frames[@since].yard.nests key i {
    if nest.is_whole and not scene.is_nest_whole(i) {
      <g transform={pose_on(nest.at).transform()}><text class="crash" y="-48">"Crack!"</text></g>
    }
  }
}
