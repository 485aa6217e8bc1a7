import ./attempt { Attempt }

test "every chapter ends in a mess, and its repair wins with exactly par strikes" {
  chapter = chapters[each(0..chapters.size)]
  var attempt = Attempt(chapter.rampage())
  expect attempt.ending().yard.smashed_count() > 0 and not attempt.ending().yard.is_piglet_home()
  for step in copy attempt.rampage.repair { attempt.strike(step) }
  expect attempt.is_won() and attempt.struck.size == chapter.par
}
