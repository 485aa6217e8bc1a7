// A puzzle: a recording that ends badly, and the strikes that are known to repair it.
import ./solver
import ./story { Recording, repairs, step_count }

pub const highest_par = 4
pub type Par = Int where 1 <= it <= highest_par

// A player may use one more strike than the fewest that will do.
pub fn allowance_for(par: Int) -> Int { par + 1 }

// Only `Rampage.checked` can make one, so there's no such thing as a rampage that can't be won.
pub type Rampage {
  pub readonly recording: Recording,
  pub readonly allowance: Int,
  pub readonly repair: List<Int>,
}
  claim @recording.is_repaired_by(@repair)
  claim @allowance == @repair.size + 1
  claim every step in @repair { 1 <= step <= step_count }
  claim not @recording.is_repaired_by([])
  claim every other: List<Int> {
    if repairs(@recording, other) { other.size >= @repair.size }
  }

// Returns none if the recording needs no repair, or has none of `limit` strikes or fewer.
pub fn Rampage.checked(take recording: Recording, limit: Int) -> Rampage? {
  claim if result is some(made) {
    made.recording == old recording and made.repair.size <= limit
  }

  // No recording is turned away that needs a repair and has one within the limit.
  claim every strikes: List<Int> {
    if strikes.size <= limit
        and repairs(old recording, strikes)
        and not repairs(old recording, []) {
      result is not none
    }
  }

  repair = try solver.fewest_more(recording, [], limit)
  is_allowed = repair.size <= limit and repair.all(step => 1 <= step <= step_count)
  is_repair = recording.is_repaired_by(repair) and not recording.is_repaired_by([])
  if not (is_allowed and is_repair) { return none }
  Rampage { recording, allowance: allowance_for(repair.size), repair }
}

// The fewest strikes that will do.
pub fn Rampage.par(self) -> Int {
  claim any strikes: List<Int> { repairs(@recording, strikes) and strikes.size == result }
  claim every strikes: List<Int> {
    if repairs(@recording, strikes) { strikes.size >= result }
  }

  @repair.size
}
