import ./attempt { Attempt }

test "every chapter ends in a mess, and its repair wins with exactly par strikes" {
  chapter = chapters[each(0..chapters.size)]
  var attempt = Attempt(chapter.rampage())
  expect attempt.ending().yard.smashed_count() > 0 and not attempt.ending().yard.is_piglet_home()
  for step in copy attempt.rampage.repair { attempt.strike(step) }
  expect attempt.is_won() and attempt.struck.size == chapter.par
  expect attempt.strikes_left() == 1
}

// Tries every way to add up to `spare` later strikes, with none of the solver's shortcuts.
fn has_repair(recording: Recording, struck: [Int], spare: Int) -> Bool {
  if recording.is_repaired_by(struck) { return true }
  first_step = (struck.last() else 0) + 1
  spare > 0 and any step in first_step..=30 { has_repair(recording, struck + [step], spare - 1) }
}

test "no chapter can be repaired in fewer strikes than its par" {
  chapter = chapters[each(0..chapters.size)]
  recording = chapter.rampage().recording
  expect has_repair(recording, [], chapter.par) and not has_repair(recording, [], chapter.par - 1)
}
