import ./chapters { chapters }
import ./helpers { StepNumber }

expect Hint.nudge(each(6, 8, 10)).span() == (6, 10)
expect Hint.nudge(30).span() == (26, 30)

fn follow_hints(edit attempt: Attempt) {
  for _ in 0..attempt.rampage.allowance + attempt.rampage.par() {
    hint = first_hint(attempt) else return
    match hint.plainer() {
      :strike(step) => attempt.strike(step)
      :restore(step) => attempt.restore(step)
      :nudge(_) => panic("asking twice should name a step")
    }
  }
}

test "following the hints makes par in every chapter" {
  var attempt = Attempt(chapters[each(0..chapters.size)].rampage())
  follow_hints(edit attempt)
  expect attempt.is_won() and attempt.struck.size == attempt.rampage.par()
}

test "following the hints makes par, whatever has been struck" (struck: List<StepNumber>) {
  var attempt = Attempt(chapters[4].rampage())
  for step in struck {
    attempt.strike(step) catch _ { continue }
  }

  follow_hints(edit attempt)
  expect attempt.is_won() and attempt.struck.size == 2 and first_hint(attempt) is none
}

test "a right strike is left alone, and the wrong one is pointed out" {
  var attempt = Attempt(chapters[4].rampage())
  attempt.strike(1)
  attempt.strike(21)
  expect first_hint(attempt) == some(:restore(1))
}
