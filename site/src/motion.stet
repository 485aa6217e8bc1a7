// Where things are drawn, in the picture's units, part of the way through a step.
import math { pi }
import ./grid { Direction, Square }
import ./story { Frame }
import ./yard { Thing }

pub const square_size = 100
const trail_length = 8

pub data Pose { x: F64, y: F64, degrees: F64 = 0.0 }

pub fn Pose.transform(self) -> Text {
  "translate({@x.to_fixed(1)} {@y.to_fixed(1)}) rotate({@degrees.to_fixed(1)})"
}

pub fn pose_on(square: Square) -> Pose {
  Pose { x: (F64(square.x) + 0.5) * F64(square_size), y: (F64(square.y) + 0.5) * F64(square_size) }
}

// A step of a story that's being played. `progress` runs from 0 to 1. `facing` is the way that the
// piglet last tried to go.
pub data Scene { before: Frame, after: Frame, facing: Direction, progress: F64 }

// The scene at a time that's counted in steps, so that 2.5 is halfway through step 3.
pub fn scene_at(frames: [Frame], steps: [Direction], time: F64) -> Scene {
  moment = time.ceil().to_int_clamped(0, frames.size - 1)
  last_played = frames[..=moment].find_last_where(frame => frame.deed is not none)
  Scene {
    before: frames[max(moment - 1, 0)],
    after: frames[moment],
    facing: last_played.map(step => steps[step - 1]) else :down,
    progress: time - F64(moment - 1),
  }
}

pub fn Scene.piglet_pose(self) -> Pose {
  pose = between(@before.yard.piglet, @after.yard.piglet, eased(@progress))
  arc = (pi * @progress).sin()
  match @after.deed {
    none => pose
    some(:blocked(_)) => Pose {
      x: pose.x + 26.0 * arc * F64(@facing.dx),
      y: pose.y + 26.0 * arc * F64(@facing.dy),
    }
    else => Pose { ..pose, y: pose.y - 16.0 * arc }
  }
}

pub fn Scene.thing_pose(self, index: Int) -> Pose {
  (from, to) = (@before.yard.things[index], @after.yard.things[index])
  share = eased(@progress)
  match to.kind {
    :gate(post) => Pose { ..pose_on(post), degrees: gate_angle(post, from, to, share) }
    :bucket if from.at != to.at and share < 1.0 => Pose {
      ..between(from.at, to.at, share),
      degrees: if to.at.x < from.at.x { -360.0 * share } else { 360.0 * share },
    }
    else => between(from.at, to.at, share)
  }
}

// The path of the piglet's last few steps, which trails behind it.
pub fn trail(frames: [Frame], scene: Scene, moment: Int) -> List<Pose> {
  var poses = frames[max(moment - trail_length, 0)..moment].map(frame => pose_on(frame.yard.piglet))
  poses.push(between(scene.before.yard.piglet, scene.after.yard.piglet, eased(scene.progress)))
  poses
}

// Eggs are drawn whole until whatever smashes them has had time to get there.
pub fn Scene.is_nest_whole(self, index: Int) -> Bool {
  if @progress < 0.6 {
    @before.yard.nests[index].is_whole
  } else {
    @after.yard.nests[index].is_whole
  }
}

// A gate turns the short way round, even where the angle passes from 180 to -90.
fn gate_angle(post: Square, from: Thing, to: Thing, share: F64) -> F64 {
  (start, end) = (bearing(post, from.at), bearing(post, to.at))
  turn = (end - start + 180).floor_mod(360) - 180
  F64(end) - F64(turn) * (1.0 - share)
}

fn bearing(from: Square, to: Square) -> Int {
  if to.x > from.x { 0 } else if to.y > from.y { 90 } else if to.x < from.x { 180 } else { -90 }
}

fn between(from: Square, to: Square, share: F64) -> Pose {
  (start, end) = (pose_on(from), pose_on(to))
  Pose { x: start.x + (end.x - start.x) * share, y: start.y + (end.y - start.y) * share }
}

fn eased(progress: F64) -> F64 { progress * progress * (3.0 - 2.0 * progress) }
