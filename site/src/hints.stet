// Suggests a next move. Following the suggestions leads to a repair in par, from any position.
import ./attempt { Attempt }
import ./solver

// A nudge names a stretch of this many steps.
const stretch_size = 5

pub type Hint = nudge(toward: Int) | strike(step: Int) | restore(step: Int)

// Returns none if the rampage is already repaired in par.
pub fn first_hint(attempt: Attempt) -> Hint? {
  if way_to_par(attempt, attempt.struck) is some(more) { return :nudge(try more.first()) }

  // It's best to restore a step whose removal leaves the others on the way to par.
  lone_mistake = attempt.struck.last_where(
    step => way_to_par(attempt, attempt.struck.filter(other => other != step)) is not none
  )
  mistake =
    lone_mistake else attempt.struck.last_where(step => not attempt.rampage.repair.has(step))
  :restore(try mistake)
}

fn way_to_par(attempt: Attempt, struck: [Int]) -> List<Int>? {
  solver.fewest_more(attempt.rampage.recording, struck, attempt.rampage.par() - struck.size)
}

// What someone who asks again is told.
pub fn Hint.plainer(self) -> Hint {
  if self is :nudge(step) { :strike(step) } else { self }
}

// The first and last of the steps that a hint points to.
pub fn Hint.span(self) -> (Int, Int) {
  match self {
    :nudge(step) => {
      first = step - (step - 1) % stretch_size
      (first, first + stretch_size - 1)
    }
    :strike(step) | :restore(step) => (step, step)
  }
}

pub fn Hint.words(self) -> Text {
  (first, last) = @span()
  match self {
    :nudge(_) => "Look closely at steps {first} to {last}."
    :strike(step) => "Try striking step {step}."
    :restore(step) => "Those strikes won't make par. Restore step {step}."
  }
}
