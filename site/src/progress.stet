// What's remembered between visits, for each rampage by its name.
import json { Json }
import ./attempt { Attempt }
import ./chapters { chapters }
import ./choice { Choice, Chosen }
import ./rampage { allowance_for }
import ./seeds { Seed }
import ./story { step_count }

// `best` has the fewest strikes that have repaired a rampage, and `struck` has the present ones.
// `in_hand` names the rampage in which a step was last struck or restored. If that one is homemade,
// `title_in_hand` is the title that it had then.
pub type Progress {
  best: Map<Text, Int> = Map(),
  pub readonly struck: Map<Text, List<Int>> = Map(),
  pub readonly in_hand: Text? = none,
  pub readonly title_in_hand: Text = "",
}

pub Progress is Json

pub fn Progress.new() -> Progress { Progress {} }

// What's saved may have been edited, so this is the only way to read a score.
pub fn Progress.best_for(self, name: Str, par: Int) -> Int? {
  claim every score: Int {
    (result == score) == (@best.get(name) == score and par <= score <= par + 1)
  }

  score = try @best.get(name)
  if par <= score <= allowance_for(par) { score } else { none }
}

fn Progress.has_repaired(self, chapter: Int) -> Bool {
  @best_for(Choice.chapter(chapter).name(), chapters[chapter].par) is not none
}

pub type Change = strike(step: Int) | restore(step: Int) | restore_all

// Changes a rampage's strikes as they stand here, whichever tab made them.
pub fn Progress.apply(edit self, change: Change, chosen: Chosen) {
  spec name = chosen.choice.name()
  spec rampage = chosen.choice.rampage()
  spec before = (old @struck).get(name) else []
  claim if fails { identical(self, old self) } else { @in_hand == name }
  claim if succeeds { @title_in_hand == chosen.choice.typed_title() }

  // A strike is lost only by being restored.
  claim if succeeds and could_be_struck(before, rampage.allowance) {
    @struck.get(name) is some(after) and match change {
      :strike(step) => after == before + [step]
      :restore(step) => after == before.filter(other => other != step)
      :restore_all => after.is_empty()
    }
  }

  // Only a strike that the rules forbid is refused.
  claim if could_be_struck(before, rampage.allowance) {
    fails == (change is :strike(step) and not could_be_struck(before + [step], rampage.allowance))
  }

  // A best score is never lost or made worse, unless no win could have set it.
  claim every other, score in old @best {
    is_impossible = other == name and not (rampage.par() <= score <= rampage.par() + 1)
    @best.get(other) is some(now) and (now <= score or is_impossible)
  }

  // Only a win sets one, and its count is the best score unless there was a better one.
  claim if succeeds {
    @struck.get(name) is some(after)
      and if rampage.recording.is_repaired_by(after) {
        @best.get(name) is some(now)
          and now <= after.size
          and (now == after.size or (old @best).get(name) == now)
      } else {
        identical(@best, old @best)
      }
  }

  // Whatever was saved before, a win leaves a score that could really have been made.
  claim if succeeds
      and @struck.get(name) is some(after)
      and rampage.recording.is_repaired_by(after) {
    @best.get(name) is some(now) and rampage.par() <= now <= rampage.allowance
  }

  // No other rampage is touched.
  claim every other: Text {
    if other != name {
      @best.get(other) == (old @best).get(other) and @struck.get(other) == (old @struck).get(other)
    }
  }

  var attempt = @resume(chosen)
  match change {
    :strike(step) => attempt.strike(step)
    :restore(step) => attempt.restore(step)
    :restore_all => attempt = Attempt(chosen.rampage)
  }

  key = chosen.choice.name()
  @in_hand = key
  @title_in_hand = chosen.choice.typed_title()
  @struck[key] = attempt.struck
  if attempt.is_won() {
    score = attempt.struck.size
    @best[key] = min(score, @best_for(key, chosen.rampage.par()) else score)
  }
}

// Picks a rampage up where it was left. Saved strikes that the rules refuse are dropped.
pub fn Progress.resume(self, chosen: Chosen) -> Attempt {
  spec saved = @struck.get(chosen.choice.name()) else []
  claim result.rampage == chosen.choice.rampage()
  claim every step in result.struck { saved.has(step) }
  claim if could_be_struck(saved, result.rampage.allowance) { result.struck == saved }

  var attempt = Attempt(chosen.rampage)
  for done, step in @struck.get(chosen.choice.name()) else [] {
    invariant if could_be_struck(saved, attempt.rampage.allowance) {
      attempt.struck == saved[..done]
    }

    attempt.strike(step) catch _ { continue }
  }

  attempt
}

// This is true of any attempt's strikes.
spec fn could_be_struck(steps: [Int], allowance: Int) -> Bool {
  steps.size <= allowance
    and steps.all_distinct(step => step)
    and every step in steps { 1 <= step <= step_count }
}

// What the page opens when its address asks for the rampage called `name`.
pub fn Progress.open(self, name: Str, title: Str) -> Chosen {
  spec next_chapter = @first_unrepaired() else :chapter(0)
  claim match (Choice.named(name, title), Choice.named(@in_hand else "", @title_in_hand)) {
    (some(named), _) => result.choice == named
    (none, none) => result.choice == next_chapter
    (none, some(held)) => {
      (rampage, strikes) = (held.rampage(), @struck.get(held.name()) else [])
      if could_be_struck(strikes, rampage.allowance) {
        result.choice == if rampage.recording.is_repaired_by(strikes) { next_chapter } else { held }
      }
    }
  }

  if Choice.named(name, title) is some(named) { return Chosen(named) }
  if Choice.named(@in_hand else "", @title_in_hand) is some(held) {
    chosen = Chosen(held)
    if not @resume(chosen).is_won() { return chosen }
  }

  Chosen(@first_unrepaired() else :chapter(0))
}

// The first chapter that has never been repaired.
pub fn Progress.first_unrepaired(self) -> Choice? {
  claim match result {
    some(:chapter(first)) => 0 <= first < chapters.size
      and not @has_repaired(first)
      and every index in 0..first { @has_repaired(index) }
    some(:wild(_, _) | :homemade(_, _)) => false
    none => every index in 0..chapters.size { @has_repaired(index) }
  }

  for index in 0..chapters.size {
    if not @has_repaired(index) { return Choice.chapter(index) }
  }

  none
}

// What to play after a win. The seed is used if that's a wild rampage.
pub fn Progress.after(self, choice: Choice, seed: Seed) -> Choice {
  match choice {
    :chapter(index) if index + 1 < chapters.size => :chapter(index + 1)
    :chapter(_) | :homemade(_, _) => @first_unrepaired() else :wild(3, seed)
    :wild(par, _) => :wild(par, seed)
  }
}
