// A puzzle: a recording that ends badly, and the strikes that are known to repair it.
import ./solver
import ./story { Recording, repairs, step_count }

// Only `Rampage.checked` can make one, so there's no such thing as a rampage that can't be won.
pub type Rampage {
  pub readonly recording: Recording,
  pub readonly allowance: Int,
  pub readonly repair: List<Int>,
}
  claim @recording.is_repaired_by(@repair)
  claim @repair.size <= @allowance
  claim every step in @repair { 1 <= step <= step_count }
  claim not @recording.is_repaired_by([])
  claim every other: List<Int> {
    if repairs(@recording, other) { other.size >= @repair.size }
  }

// Returns none if the recording needs no repair, or has none within the allowance.
pub fn Rampage.checked(take recording: Recording, allowance: Int) -> Rampage? {
  claim if result is some(made) {
    made.recording == old recording and made.allowance == allowance
  }

  // No recording is turned away that needs a repair and has one within the allowance.
  claim every strikes: List<Int> {
    if strikes.size <= allowance
        and repairs(old recording, strikes)
        and not repairs(old recording, []) {
      result is not none
    }
  }

  repair = try solver.fewest_more(recording, [], allowance)
  is_allowed = repair.size <= allowance and repair.all(step => 1 <= step <= step_count)
  is_repair = recording.is_repaired_by(repair) and not recording.is_repaired_by([])
  if is_allowed and is_repair { Rampage { recording, allowance, repair } } else { none }
}

// The fewest strikes that will do.
pub fn Rampage.par(self) -> Int {
  claim any strikes: List<Int> { repairs(@recording, strikes) and strikes.size == result }
  claim every strikes: List<Int> {
    if repairs(@recording, strikes) { strikes.size >= result }
  }

  @repair.size
}

// The same rampage, with an allowance of this many strikes over its par.
pub fn Rampage.with_spare(take self, spare: Int) -> Rampage {
  require spare >= 0

  Rampage { ..self, allowance: @repair.size + spare }
}
