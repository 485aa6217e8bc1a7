// What's remembered between visits, for each rampage by its name.
import json { Json }
import ./attempt { Attempt }
import ./chapters { chapters }
import ./choice { Choice }
import ./wild { Seed }

// `best` has the fewest strikes that have repaired a rampage, and `struck` has the present ones.
pub data Progress { best: Map<Text, Int> = Map(), struck: Map<Text, List<Int>> = Map() }
Progress is Json

pub fn Progress.best_for(self, choice: Choice) -> Int? { @best.get(choice.name()) }

pub fn Progress.note(edit self, name: Str, attempt: Attempt) {
  // A best score is never lost or made worse, and only a win can set one.
  claim every other, score in old @best { @best.get(other) is some(now) and now <= score }
  claim if not attempt.is_won() { identical(@best, old @best) }

  @struck[name] = attempt.struck
  if attempt.is_won() {
    @best[name] = min(attempt.struck.size, @best.get(name) else attempt.struck.size)
  }
}

// Picks a rampage up where it was left. Saved strikes that the rules refuse are dropped.
pub fn Progress.resume(self, choice: Choice) -> Attempt {
  var attempt = Attempt(choice.rampage())
  for step in @struck.get(choice.name()) else [] {
    attempt.strike(step) catch _ { continue }
  }

  attempt
}

pub fn Progress.first_unrepaired(self) -> Choice? {
  for index in 0..chapters.size {
    if @best_for(:chapter(index)) is none { return Choice.chapter(index) }
  }

  none
}

// What to play after a win. The seed is used if that's a wild rampage.
pub fn Progress.after(self, choice: Choice, seed: Seed) -> Choice {
  match choice {
    :chapter(index) if index + 1 < chapters.size => :chapter(index + 1)
    :chapter(_) => @first_unrepaired() else :wild(3, seed)
    :wild(par, _) => :wild(par, seed)
  }
}
