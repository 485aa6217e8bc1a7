// One player's go at a rampage: the steps that they've struck, and the story that's left.
import ./laws
import ./rampage { Rampage }
import ./story { Frame, frame_at, same_strikes_same_frame, step_count }
import ./yard { Thing }

pub type StrikeError = no_such_step | already_struck | no_strikes_left

pub type Attempt {
  pub readonly rampage: Rampage,
  pub readonly struck: List<Int>,
  pub readonly frames: List<Frame>,
  pub readonly old_frames: List<Frame>,
}
  claim @struck.size <= @rampage.allowance
  claim every step in @struck { 1 <= step <= step_count }
  claim @struck.all_distinct(step => step)
  claim tells(@frames, @rampage, @struck)
  claim tells(@old_frames, @rampage, [])

spec fn tells(frames: [Frame], rampage: Rampage, struck: [Int]) -> Bool {
  frames.size == step_count + 1
    and every moment, frame in frames { frame == frame_at(rampage.recording, struck, moment) }
}

pub fn Attempt.new(take rampage: Rampage) -> Attempt {
  claim result.struck.is_empty() and result.rampage == rampage

  frames = rampage.recording.replay([])
  Attempt { rampage, struck: [], frames, old_frames: frames }
}

pub fn Attempt.strikes_left(self) -> Int { @rampage.allowance - @struck.size }

pub fn Attempt.strike(edit self, step: Int) {
  spec is_allowed = 1 <= step <= step_count
    and not (old @struck).has(step)
    and old @struck.size < (old @rampage).allowance
  claim succeeds == is_allowed
  claim if fails { identical(self, old self) } else { @struck == old @struck + [step] }
  claim identical(@rampage, old @rampage)

  if not (1 <= step <= step_count) { fail StrikeError.no_such_step }
  if @struck.has(step) { fail StrikeError.already_struck }
  if @strikes_left() == 0 { fail StrikeError.no_strikes_left }
  @struck.push(step)
  @frames = @rampage.recording.replay(@struck)
}

pub fn Attempt.restore(edit self, step: Int) {
  claim @struck == (old @struck).filter(other => other != step)
  claim identical(@rampage, old @rampage)

  @struck.retain(other => other != step)
  @frames = @rampage.recording.replay(@struck)
}

pub fn Attempt.ending(self) -> read Frame { @frames[step_count] }

pub fn Attempt.is_won(self) -> Bool {
  claim result == @rampage.recording.is_repaired_by(@struck)

  // Nobody can beat par.
  claim if result { @struck.size >= @rampage.par() }

  @ending().yard.is_repaired()
}

// A player can't tell one bale from another, so a yard looks the same if the same things stand on
// the same squares, in whatever order they're listed.
spec fn looks_changed(attempt: Attempt, moment: Int) -> Bool {
  now = frame_at(attempt.rampage.recording, attempt.struck, moment).yard
  was = frame_at(attempt.rampage.recording, [], moment).yard
  now.piglet != was.piglet
    or now.nests != was.nests
    or any thing: Thing { now.things.has(thing) != was.things.has(thing) }
}

// Whether the yard is not as it was at the same moment of the old story.
pub fn Attempt.differs_at(self, moment: Int) -> Bool {
  claim result == looks_changed(self, moment)

  not @frames[moment].yard.looks_like(@old_frames[moment].yard)
}

// The first moment at which the new story departs from the old.
pub fn Attempt.departure(self) -> Int? {
  claim every moment in 0..(result else step_count + 1) { not looks_changed(self, moment) }
  claim if result is some(moment) { looks_changed(self, moment) }

  for moment in 0..=step_count {
    if @differs_at(moment) { return moment }
  }

  none
}

// The moment from which a story that had departed is the same as the old one again, to the end.
pub fn Attempt.reunion(self) -> Int? {
  spec has_departed = any moment in 0..=step_count { looks_changed(self, moment) }
  claim (result is not none) == (has_departed and not looks_changed(self, step_count))
  claim if result is some(first) {
    1 <= first <= step_count
      and looks_changed(self, first - 1)
      and every moment in first..=step_count { not looks_changed(self, moment) }
  }

  for moment in reverse 0..=step_count {
    if @differs_at(moment) {
      return if moment < step_count { moment + 1 } else { none }
    }
  }

  none
}

// A story begins in the recording's yard. After that a struck step changes nothing, and any other
// is one whole turn by the laws of the yard, even if it's blocked.
pub proof fn every_moment_is_lawful(attempt: Attempt, step: Int) {
  require 1 <= step <= step_count

  spec recording = attempt.rampage.recording
  spec before = attempt.frames[step - 1]
  spec after = attempt.frames[step]
  claim attempt.frames[0].yard == recording.start
  claim (after.deed is none) == attempt.struck.has(step)
  claim match after.deed {
    none => after.yard == before.yard
    some(deed) => laws.is_turn(before.yard, recording.steps[step - 1], deed, after.yard)
  }
}

// The page says that a story which hasn't departed has had only bumps struck out of it.
pub proof fn only_bumps_leave_no_mark(attempt: Attempt, step: Int) {
  require attempt.departure() is none and attempt.struck.has(step)
  claim attempt.old_frames[step].deed is some(:blocked(_))
}

// Two attempts at a rampage agree up to the first step that only one of them has struck. So a
// strike never changes the moments before it, and the order of the strikes doesn't matter.
pub proof fn the_past_is_kept(a: Attempt, b: Attempt, moment: Int) {
  require a.rampage == b.rampage and 0 <= moment <= step_count
  require every step in 1..=moment { a.struck.has(step) == b.struck.has(step) }
  claim a.frames[moment] == b.frames[moment]

  same_strikes_same_frame(a.rampage.recording, a.struck, b.struck, moment)
}

// Restoring a step brings back exactly the attempt that there was before it was struck.
pub proof fn restoring_undoes_striking(before: Attempt, step: Int) {
  claim if struck_and_restored(before, step) is some(after) { after == before }
}

fn struck_and_restored(take attempt: Attempt, step: Int) -> Attempt? {
  attempt.strike(step) catch _ { return none }
  attempt.restore(step)
  attempt
}
