// Suggests a next move. Following the suggestions leads to a repair in par, from any position.
import ./attempt { Attempt }
import ./rampage { Rampage }
import ./solver
import ./story { repairs, same_strikes_same_frame, step_count }

// A nudge names a stretch of this many steps.
const stretch_size = 5

pub type Hint = nudge(toward: Int) | strike(step: Int) | restore(step: Int)

spec fn Hint.step(self) -> Int {
  match self {
    :nudge(step) | :strike(step) | :restore(step) => step
  }
}

// Whether par can be made without restoring any of these steps.
spec fn is_on_course(rampage: Rampage, struck: [Int]) -> Bool {
  any more: List<Int> {
    struck.size + more.size <= rampage.repair.size and repairs(rampage.recording, struck + more)
  }
}

// Returns none if the rampage is already repaired in par.
pub fn first_hint(attempt: Attempt) -> Hint? {
  spec rampage = attempt.rampage
  spec struck = attempt.struck

  // The hints take strikes back until par can be made, and then never leave that course.
  claim match result {
    some(:restore(step)) => struck.has(step) and not is_on_course(rampage, struck)
    some(:nudge(step)) =>
      1 <= step <= step_count and not struck.has(step) and is_on_course(rampage, struck + [step])
    some(:strike(_)) => false
    none => repairs(rampage.recording, struck) and struck.size <= rampage.repair.size
  }

  // If one wrong strike is all that's in the way, a right one isn't taken back.
  claim if result is some(:restore(step)) {
    every wrong in struck {
      if is_on_course(rampage, struck.filter(other => other != wrong)) {
        is_on_course(rampage, struck.filter(other => other != step))
      }
    }
  }

  if way_to_par(attempt, attempt.struck) is some(more) {
    prove if more.size > 0 { struck + [more[0]] + more[1..] == struck + more }
    return :nudge(try more.first())
  }

  proof if every step in struck { rampage.repair.has(step) } {
    part_of_the_repair_is_on_course(attempt)
  }

  // It's best to restore a step whose removal leaves the others on the way to par.
  lone_mistake = attempt.struck.last_where(
    step => way_to_par(attempt, attempt.struck.filter(other => other != step)) is not none
  )
  mistake =
    lone_mistake else attempt.struck.last_where(step => not attempt.rampage.repair.has(step))
  :restore(try mistake)
}

fn way_to_par(attempt: Attempt, struck: [Int]) -> List<Int>? {
  claim (result is not none) == is_on_course(attempt.rampage, struck)
  claim if result is some(more) {
    struck.size + more.size <= attempt.rampage.repair.size
      and repairs(attempt.rampage.recording, struck + more)
      and solver.are_left(more, struck, 1)
  }

  solver.fewest_more(attempt.rampage.recording, struck, attempt.rampage.par() - struck.size)
}

proof fn part_of_the_repair_is_on_course(attempt: Attempt) {
  require every step in attempt.struck { attempt.rampage.repair.has(step) }
  claim is_on_course(attempt.rampage, attempt.struck)

  (repair, struck) = (attempt.rampage.repair, attempt.struck)
  more = repair.filter(step => not struck.has(step))
  pigeonhole(struck, step => step, repair.filter(step => struck.has(step)))
  same_strikes_same_frame(attempt.rampage.recording, repair, struck + more, step_count)
}

// What someone who asks again is told.
pub fn Hint.plainer(self) -> Hint {
  claim result.step() == @step() and result is not :nudge(_)
  claim (result is :restore(_)) == (self is :restore(_))

  if self is :nudge(step) { :strike(step) } else { self }
}

// The first and last of the steps that a hint points to.
pub fn Hint.span(self) -> (Int, Int) {
  claim if 1 <= @step() <= step_count { 1 <= result.0 <= @step() <= result.1 <= step_count }
  claim result.1 - result.0 + 1 == if self is :nudge(_) { stretch_size } else { 1 }

  match self {
    :nudge(step) => {
      first = step - (step - 1) % stretch_size
      (first, first + stretch_size - 1)
    }
    :strike(step) | :restore(step) => (step, step)
  }
}

pub fn Hint.words(self) -> Text {
  (first, last) = @span()
  match self {
    :nudge(_) => "Look closely at steps {first} to {last}."
    :strike(step) => "Try striking step {step}."
    :restore(step) => "Those strikes won't make par. Restore step {step}."
  }
}
