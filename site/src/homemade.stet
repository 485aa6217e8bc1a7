// Which designs can be played, and the verdict that tells their maker so.
import ./design { Design }
import ./inventor { invent }
import ./rampage { Par, Rampage, highest_par }
import ./solver
import ./story { Recording, repairs, step_count }

// Only `Homemade.of` can make one, whether the design is from the workshop or from an address.
pub type Homemade { pub readonly design: Design, pub readonly rampage: Rampage }
  claim @design.pieces.has(:nest)
  claim @rampage.recording.start == @design.yard() and @rampage.recording.steps == @design.steps
  claim @rampage.par() <= 4 and @rampage.allowance == @rampage.par() + 1

pub type Flaw = no_nest | steps_to_go(Int) | nothing_to_repair | no_repair

spec fn recording_of(design: Design) -> Recording {
  require design.steps.size == step_count

  Recording { start: design.yard(), steps: design.steps }
}

pub spec fn first_flaw(design: Design) -> Flaw? {
  if not design.pieces.has(:nest) { return some(:no_nest) }
  if design.steps.size < 30 { return some(:steps_to_go(30 - design.steps.size)) }
  if repairs(recording_of(design), []) { return some(:nothing_to_repair) }
  if any strikes: List<Int> { strikes.size <= 4 and repairs(recording_of(design), strikes) } {
    return none
  }

  some(:no_repair)
}

pub fn Homemade.of(design: Design) -> Homemade fails Flaw {
  claim succeeds == (first_flaw(design) is none)
  claim if fails flaw { first_flaw(design) == flaw }
  claim if succeeds { result.design == design }

  if not design.pieces.has(:nest) { fail Flaw.no_nest }
  if design.steps.size < step_count { fail Flaw.steps_to_go(step_count - design.steps.size) }
  recording = Recording { start: design.yard(), steps: design.steps }
  if recording.is_repaired_by([]) { fail Flaw.nothing_to_repair }
  rampage = Rampage.checked(recording, highest_par) else fail Flaw.no_repair
  Homemade { design, rampage }
}

pub type Verdict = flawed(Flaw) | playable(made: Homemade, repair_count: Int)

pub fn Verdict.on(design: Design) -> Verdict {
  claim match result {
    :flawed(flaw) => first_flaw(design) == flaw
    :playable(made, _) => first_flaw(design) is none and made.design == design
  }

  made = Homemade.of(design) catch flaw { return :flawed(flaw) }
  count = solver.count_repairs(made.rampage.recording, made.rampage.par())
  :playable(made, count)
}

pub fn Verdict.words(self) -> Text {
  match self {
    :flawed(:no_nest) => "Put down a nest."
    :flawed(:steps_to_go(count)) => "{count.with_noun("step", "steps")} to go."
    :flawed(:nothing_to_repair) => "Nothing to repair."
    :flawed(:no_repair) => "No repair in {highest_par} strikes or fewer."
    :playable(made, count) =>
      "Par {made.rampage.par()}, with {count.with_noun("repair", "repairs")}."
  }
}

// A verdict that's kept with its design, since the draft may change while it's being worked out.
pub type Judged { design: Design, verdict: Verdict }
  claim @verdict == Verdict.on(@design)

pub fn Judged.new(design: Design) -> Judged { Judged { design, verdict: Verdict.on(design) } }

pub fn Judged.verdict_on(self, design: Design) -> Verdict? {
  claim result == if design == @design { some(Verdict.on(design)) } else { none }

  if design == @design { @verdict } else { none }
}

const lively_rounds = 8

// One short round of the search for new steps in a design's yard. The first few look for a lively
// story, and the rest settle for any.
pub fn reinvented(design: Design, par: Par, seed: Int, round: Int) -> Design? {
  claim if result is some(found) {
    found.pieces == design.pieces
      and found.steps != design.steps
      and found.steps.size == 30
      and (any strikes: List<Int> {
        strikes.size == par and repairs(recording_of(found), strikes)
      })
      and every strikes: List<Int> {
        if repairs(recording_of(found), strikes) { strikes.size >= par }
      }
  }

  start = design.yard()
  rampage = try if round < lively_rounds {
    invent(start, par, seed, 250)
  } else {
    invent(start, par, seed, 50, mischief: :plain)
  }

  found = try Design.of(design.pieces, rampage.recording.steps)
  is_right = rampage.recording.start == found.yard() and rampage.par() == par
  if is_right and found.steps != design.steps { found } else { none }
}
