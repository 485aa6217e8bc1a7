// Why the search misses no repair, and why what it finds is one.
part of solver

// Whether the steps from `step` on can end well with at most `spare` more of them struck. It tries
// each step both ways, with none of the search's shortcuts.
spec fn can_repair(recording: Recording, struck: [Int], yard: Yard, step: Int, spare: Int) -> Bool {
  if spare < 0 { return false }
  if not (1 <= step <= step_count) { return yard.is_repaired() }
  if struck.has(step) { return can_repair(recording, struck, yard, step + 1, spare) }
  played = Frame { yard }.played(recording.steps[step - 1]).yard
  can_repair(recording, struck, yard, step + 1, spare - 1)
    or can_repair(recording, struck, played, step + 1, spare)
}

proof fn smashed_is_hopeless(
  recording: Recording,
  struck: [Int],
  yard: Yard,
  step: Int,
  spare: Int,
) {
  require any nest in yard.nests { not nest.is_whole }
  claim not can_repair(recording, struck, yard, step, spare)

  if 1 <= step <= step_count {
    played = Frame { yard }.played(recording.steps[step - 1]).yard
    smashed_is_hopeless(recording, struck, yard, step + 1, spare)
    smashed_is_hopeless(recording, struck, yard, step + 1, spare - 1)
    smashed_is_hopeless(recording, struck, played, step + 1, spare)
  }
}

// If striking `more` as well is a repair, then `can_repair` says so at each step of that story.
proof fn no_repair_is_missed(
  recording: Recording,
  struck: [Int],
  more: [Int],
  step: Int,
  spare: Int,
) {
  require 1 <= step <= step_count + 1 and repairs(recording, struck + more)
  require more.count(other => other >= step) <= spare
  claim can_repair(
    recording,
    struck,
    frame_at(recording, struck + more, step - 1).yard,
    step,
    spare,
  )

  if step <= step_count {
    is_new = more.has(step) and not struck.has(step)
    no_repair_is_missed(recording, struck, more, step + 1, if is_new { spare - 1 } else { spare })
  }
}

// What becomes of a yard when the surviving steps from `step` on are played in it.
spec fn ending(recording: Recording, struck: [Int], yard: Yard, step: Int) -> Yard {
  if not (1 <= step <= step_count) { return yard }
  if struck.has(step) { return ending(recording, struck, yard, step + 1) }
  ending(recording, struck, Frame { yard }.played(recording.steps[step - 1]).yard, step + 1)
}

proof fn ending_is_last_frame(recording: Recording, struck: [Int], step: Int) {
  require 1 <= step <= step_count + 1
  claim ending(recording, struck, frame_at(recording, struck, step - 1).yard, step)
    == frame_at(recording, struck, step_count).yard

  if step <= step_count { ending_is_last_frame(recording, struck, step + 1) }
}

proof fn same_strikes_same_ending(recording: Recording, a: [Int], b: [Int], yard: Yard, step: Int) {
  require every later in step..=step_count { a.has(later) == b.has(later) }
  claim ending(recording, a, yard, step) == ending(recording, b, yard, step)

  if 1 <= step <= step_count {
    played = Frame { yard }.played(recording.steps[step - 1]).yard
    same_strikes_same_ending(recording, a, b, if a.has(step) { yard } else { played }, step + 1)
  }
}
