// Searches for the steps to strike. Nothing here is trusted: callers check what it finds.
import ./story { Recording, step_count }
import ./yard { Yard }

// Returns a shortest list of further steps to strike that repairs the recording, unless that would
// take more than `limit` of them.
pub fn fewest_more(recording: Recording, struck: [Int], limit: Int) -> List<Int>? {
  for count in 0..=limit {
    if search(recording, struck, copy recording.start, 1, count) is some(found) { return found }
  }

  none
}

// Plays on from `first_step`, and tries striking each step in turn while there are strikes to
// spare.
fn search(
  recording: Recording,
  struck: [Int],
  take from: Yard,
  first_step: Int,
  spare: Int,
) -> List<Int>? {
  var yard = from
  for step in first_step..=step_count {
    if struck.has(step) { continue }
    if spare > 0 and search(recording, struck, copy yard, step + 1, spare - 1) is some(later) {
      return [step] + later
    }

    _ = yard.take_turn(recording.steps[step - 1])

    // Eggs never mend, so no later strike could help.
    if yard.smashed_count() > 0 { return none }
  }

  if yard.is_repaired() { some([]) } else { none }
}
