// What's remembered between visits, for each rampage by its name.
import json { Json }
import ./attempt { Attempt }
import ./chapters { chapters }
import ./choice { Choice }
import ./story { step_count }
import ./wild { Seed }

// `best` has the fewest strikes that have repaired a rampage, and `struck` has the present ones.
pub data Progress { best: Map<Text, Int> = Map(), struck: Map<Text, List<Int>> = Map() }
Progress is Json

pub fn Progress.best_for(self, choice: Choice) -> Int? { @best.get(choice.name()) }

pub fn Progress.note(edit self, name: Str, attempt: Attempt) {
  // A best score is never lost or made worse, and only a win can set one.
  claim every other, score in old @best { @best.get(other) is some(now) and now <= score }
  claim if not attempt.is_won() { identical(@best, old @best) }

  // The strikes are kept, and a win's count is the best score unless there was a better one.
  claim @struck.get(name) == attempt.struck
  claim if attempt.is_won() {
    @best.get(name) is some(now)
      and now <= attempt.struck.size
      and (now == attempt.struck.size or (old @best).get(name) == now)
  }

  // No other rampage is touched.
  claim every other: Text {
    if other != name {
      @best.get(other) == (old @best).get(other) and @struck.get(other) == (old @struck).get(other)
    }
  }

  @struck[name] = attempt.struck
  if attempt.is_won() {
    @best[name] = min(attempt.struck.size, @best.get(name) else attempt.struck.size)
  }
}

// Picks a rampage up where it was left. Saved strikes that the rules refuse are dropped.
pub fn Progress.resume(self, choice: Choice) -> Attempt {
  spec saved = @struck.get(choice.name()) else []
  claim result.rampage == choice.rampage()
  claim every step in result.struck { saved.has(step) }
  claim if could_be_struck(saved, result.rampage.allowance) { result.struck == saved }

  var attempt = Attempt(choice.rampage())
  for done, step in @struck.get(choice.name()) else [] {
    invariant if could_be_struck(saved, attempt.rampage.allowance) {
      attempt.struck == saved[..done]
    }

    attempt.strike(step) catch _ { continue }
  }

  attempt
}

// This is true of any attempt's strikes.
spec fn could_be_struck(steps: [Int], allowance: Int) -> Bool {
  steps.size <= allowance
    and steps.all_distinct(step => step)
    and every step in steps { 1 <= step <= step_count }
}

pub fn Progress.first_unrepaired(self) -> Choice? {
  for index in 0..chapters.size {
    if @best_for(:chapter(index)) is none { return Choice.chapter(index) }
  }

  none
}

// What to play after a win. The seed is used if that's a wild rampage.
pub fn Progress.after(self, choice: Choice, seed: Seed) -> Choice {
  match choice {
    :chapter(index) if index + 1 < chapters.size => :chapter(index + 1)
    :chapter(_) => @first_unrepaired() else :wild(3, seed)
    :wild(par, _) => :wild(par, seed)
  }
}
