// Searches for the steps to strike.
import ./story { Frame, Recording, frame_at, repairs, step_count }
import ./yard { Yard }

part proofs/solver

// Returns a shortest list of further steps to strike that repairs the recording, unless that would
// take more than `limit` of them.
pub fn fewest_more(recording: Recording, struck: [Int], limit: Int) -> List<Int>? {
  // What's returned is a repair, made of steps that can still be struck.
  claim if result is some(more) {
    repairs(recording, struck + more) and more.size <= limit and are_left(more, struck, 1)
  }

  // No repair within the limit is missed, and none is shorter than the one that's returned.
  claim every other: List<Int> {
    if other.size <= limit and repairs(recording, struck + other) {
      result is some(more) and more.size <= other.size
    }
  }

  prove every other: List<Int> {
    if repairs(recording, struck + other) {
      can_repair(recording, struck, recording.start, 1, other.size)
    }
  } by {
    no_repair_is_missed(recording, struck, other, 1, other.size)
  }

  for count in 0..=limit {
    // Every smaller count has failed, so the first repair that's found is a shortest one.
    invariant every fewer in 0..count {
      not can_repair(recording, struck, recording.start, 1, fewer)
    }

    if search(recording, struck, copy recording.start, 1, count) is some(found) {
      proof ending_is_last_frame(recording, struck + found, 1)
      return found
    }
  }

  none
}

pub spec fn are_left(steps: [Int], struck: [Int], first_step: Int) -> Bool {
  every step in steps { first_step <= step <= step_count and not struck.has(step) }
}

// Plays on from `first_step`, and tries striking each step in turn while there are strikes to
// spare.
fn search(
  recording: Recording,
  struck: [Int],
  take from: Yard,
  first_step: Int,
  spare: Int,
) -> List<Int>? {
  require 1 <= first_step <= step_count + 1 and spare >= 0
  claim (result is not none) == can_repair(recording, struck, old from, first_step, spare)
  claim if result is some(found) {
    found.size <= spare
      and are_left(found, struck, first_step)
      and ending(recording, struck + found, old from, first_step).is_repaired()
  }

  var yard = from
  for step in first_step..step_count + 1 {
    invariant can_repair(recording, struck, yard, step, spare)
      == can_repair(recording, struck, old from, first_step, spare)

    invariant every later: List<Int> {
      if are_left(later, struck, step) {
        ending(recording, struck + later, yard, step)
          == ending(recording, struck + later, old from, first_step)
      }
    }

    if struck.has(step) { continue }
    if spare > 0 and search(recording, struck, copy yard, step + 1, spare - 1) is some(later) {
      proof same_strikes_same_ending(
        recording,
        struck + later,
        struck + ([step] + later),
        yard,
        step + 1,
      )
      return [step] + later
    }

    _ = yard.take_turn(recording.steps[step - 1])

    // Eggs never mend, so no later strike could help.
    if yard.smashed_count() > 0 {
      proof smashed_is_hopeless(recording, struck, yard, step + 1, spare)
      return none
    }
  }

  if yard.is_repaired() { some([]) } else { none }
}

// How many sets of exactly `size` steps repair the recording when they're struck.
pub fn count_repairs(recording: Recording, size: Int) -> Int {
  count_from(recording, copy recording.start, 1, size)
}

// Counts the sets by their earliest step, so the turns before that are played only once.
fn count_from(recording: Recording, take from: Yard, first_step: Int, left: Int) -> Int {
  var yard = from, count = 0
  for step in first_step..step_count + 1 {
    if left > 0 {
      count += count_from(recording, copy yard, step + 1, left - 1)
    }

    _ = yard.take_turn(recording.steps[step - 1])
    if yard.smashed_count() > 0 { return count }
  }

  if left == 0 and yard.is_repaired() { count + 1 } else { count }
}
