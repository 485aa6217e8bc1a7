import random
import ./chapters { chapters }
import ./grid { Direction }
import ./helpers { busy_yard, recording_from, yard_from }

test "the fewest strikes are found, counting those already made" {
  recording = recording_from(["S . . e"], "RRRRL")
  expect fewest_more(recording, [], 2) is none
  expect fewest_more(recording, [], 3) == some([1, 2, 3])
  expect fewest_more(recording, [2, 4], 3) == some([1])
  expect fewest_more(recording, [1, 2, 4], 3) == some([])
}

fn fewest_by_trying_all(recording: Recording) -> Int? {
  if recording.is_repaired_by([]) { return 0 }
  if any a in 1..=step_count { recording.is_repaired_by([a]) } { return 1 }
  for a in 1..=step_count {
    for b in 1..a {
      if recording.is_repaired_by([a, b]) { return 2 }
    }
  }

  none
}

test "the search agrees with trying every pair of steps" {
  seed = each(0..40)
  var dice = random.new(seed)
  steps = List.filled_by(step_count, _ => Direction.all[dice.below(4)])
  start = if seed % 2 == 0 { busy_yard() } else { yard_from([". . . e", ". S b", ". H"]) }
  recording = Recording { start, steps }
  found = fewest_more(recording, [], 2)
  expect found.map(strikes => Int(strikes.size)) == fewest_by_trying_all(recording)
  if found is some(strikes) { expect recording.is_repaired_by(strikes) }
}

fn count_by_trying_all(recording: Recording, struck: [Int], size: Int) -> Int {
  if struck.size == size {
    return if recording.is_repaired_by(struck) { 1 } else { 0 }
  }

  var count = 0
  for step in (struck.last() else 0) + 1..=step_count {
    count += count_by_trying_all(recording, struck + [step], size)
  }

  count
}

test "the count of repairs agrees with trying every set of steps" {
  set_time_limit(2m)
  (index, size) = each((0, 1), (0, 2), (0, 3), (5, 2), (7, 3), (9, 2), (10, 3), (11, 3), (11, 4))
  recording = chapters[index].rampage().recording
  expect count_repairs(recording, size) == count_by_trying_all(recording, [], size)
}
