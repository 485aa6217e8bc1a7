import ./attempt { Attempt }

test "a wild rampage has the par that was asked for, and can be won" {
  (par, seed) = (each(1, 2, 3, 4), each(0, 1, 2, 4711, seed_count - 1))
  var attempt = Attempt(wild_rampage(par, seed))
  expect attempt.ending().yard.smashed_count() > 0 and not attempt.ending().yard.is_piglet_home()
  for step in copy attempt.rampage.repair { attempt.strike(step) }
  expect attempt.is_won() and attempt.struck.size == par
}

// If this fails, then old links and saved strikes now lead to different rampages.
test "a seed keeps its rampage" {
  letters = wild_rampage(2, 4711).recording.steps.map(step => "{step.letter}").join("")
  expect letters == "UURDDDLLULUDLDRDRDURULRUULDLDR"
}
