import ./helpers { StepNumber, busy_yard, recording_from, sketch }

test "later steps replay from a different square, and push different things" {
  recording = recording_from(["S . H . e", ". b e"], "RDURR")
  expect sketch(recording.replay([])[5].yard, rows: 2) == ["S . . P H . .", ". . e . . . ."]
  expect sketch(recording.replay([1])[5].yard, rows: 2) == ["S . P H e . .", ". b e . . . ."]
}

test "a blocked step uses its turn and isn't tried again, but a struck one uses none" {
  frames = recording_from(["S . T"], "RRLR").replay([3])[..=4]
  expect frames.map(frame => frame.deed is not none) == [false, true, true, false, true]
  expect frames.map(frame => frame.yard.piglet.x) == [0, 1, 1, 1, 1]
  expect frames[2].deed == some(:blocked(some(:tree))) and frames[3].deed is none
}

test "a goose moves in a blocked step's turn, but a struck step has no turn to move in" {
  recording = recording_from(["S >"], "UUU")
  expect sketch(recording.replay([])[3].yard) == ["P . . . G . ."]
  expect sketch(recording.replay([2])[3].yard) == ["P . . G . . ."]
}

test "the first step and the last can be struck" {
  recording = recording_from(["S"], "R" + "U".repeat(28) + "R")
  expect not recording.is_repaired_by([1]) and not recording.is_repaired_by([30])
  expect recording.is_repaired_by([30, 1])
}

test "striking steps is the same as never recording them" (
  steps: [Direction; step_count],
  struck: List<StepNumber>,
) {
  frames = Recording { start: busy_yard(), steps }.replay(struck.map(step => Int(step)))
  var yard = busy_yard()
  for i, step in steps {
    if not struck.any(number => number == i + 1) { _ = yard.take_turn(step) }
    expect frames[i + 1].yard == yard
  }
}
