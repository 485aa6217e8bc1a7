import ./helpers { recording_from }

fn scene(corner: [Str], letters: Str, time: F64, struck: [Int] = []) -> Scene {
  recording = recording_from(corner, letters)
  scene_at(recording.replay(struck), recording.steps, time)
}

test "the piglet hops from square to square, pushing a bale ahead of it" {
  expect scene(["S H"], "R", 0.0).piglet_pose().transform() == "translate(50.0 50.0) rotate(0.0)"
  expect scene(["S H"], "R", 0.5).piglet_pose() == Pose { x: 100.0, y: 34.0 }
  expect scene(["S H"], "R", 0.5).thing_pose(0) == Pose { x: 200.0, y: 50.0 }
  expect scene(["S H"], "R", 1.0).piglet_pose().transform() == "translate(150.0 50.0) rotate(0.0)"
}

test "a blocked piglet lunges, and a struck step leaves it still and facing as it was" {
  expect scene(["S T"], "R", 0.5).piglet_pose() == Pose { x: 76.0, y: 50.0 }
  expect scene(["S"], "RD", 1.5, struck: [2]).piglet_pose() == Pose { x: 150.0, y: 50.0 }
  expect scene(["S"], "RD", 1.5, struck: [2]).facing == :right
}

test "a kicked bucket rolls the whole way, spinning as it goes" {
  expect scene(["S b"], "R", 0.5).thing_pose(0) == Pose { x: 400.0, y: 50.0, degrees: 180.0 }
  expect scene([". . b S"], "L", 0.5).thing_pose(0) == Pose { x: 150.0, y: 50.0, degrees: -180.0 }
}

test "a gate swings the short way round" {
  expect scene([". = S", ". + ."], "L", 0.5).thing_pose(0).degrees == 225.0
  expect scene(["S = .", ". + ."], "R", 0.5).thing_pose(0).degrees == -45.0
}

test "the trail follows the last eight steps, and ends at the piglet" {
  recording = recording_from(["S"], "RRRRRRDDLL")
  frames = recording.replay([])
  poses = trail(frames, scene_at(frames, recording.steps, 9.5), 10)
  expect poses.map(pose => pose.x)
    == [250.0, 350.0, 450.0, 550.0, 650.0, 650.0, 650.0, 550.0, 500.0]
}

test "eggs break late in the step that smashes them" {
  expect scene(["S e"], "R", 0.3).is_nest_whole(0)
  expect not scene(["S e"], "R", 0.9).is_nest_whole(0)
}
