// Replays a recorded rampage with some of its steps struck out.
//
// Steps are numbered from 1, and keep their numbers when others are struck. Moment 0 is the start,
// and moment n is just after step n, so any two stories of a recording can be laid side by side.
import ./grid { Direction }
import ./laws
import ./yard { Deed, Yard }

pub const step_count = 30

pub data Recording { start: Yard, steps: List<Direction> } where steps.size == step_count

// The yard at one moment. There's no deed at the start, or where the step was struck.
pub data Frame { yard: Yard, deed: Deed? = none }

// The replay and its specs share these two, so their claims say what a turn and a strike are.
pub fn Frame.played(self, step: Direction) -> Frame {
  claim result.deed is some(deed) and laws.is_turn(@yard, step, deed, result.yard)

  var yard = @yard
  deed = yard.take_turn(step)
  Frame { yard, deed }
}

fn Frame.skipped(self) -> Frame {
  claim result.yard == @yard and result.deed is none

  Frame { ..self, deed: none }
}

// Returns a frame for every moment.
pub fn Recording.replay(self, struck: [Int]) -> List<Frame> {
  claim result.size == step_count + 1
  claim every moment, frame in result { frame == frame_at(self, struck, moment) }

  replay(@start, @steps, struck)
}

// The same for any number of steps, since the workshop plays them before there are thirty.
pub fn replay(start: Yard, steps: [Direction], struck: [Int]) -> List<Frame> {
  var frames: List<Frame> = [Frame { yard: start }]
  for i, step in steps {
    frames.push(if struck.has(i + 1) { frames[i].skipped() } else { frames[i].played(step) })
  }

  frames
}

// How many nests were smashed by the step that led to a moment.
pub fn smashes_at(frames: [Frame], moment: Int) -> Int {
  if moment == 0 { return 0 }
  frames[moment].yard.smashed_count() - frames[moment - 1].yard.smashed_count()
}

pub fn Recording.is_repaired_by(self, struck: [Int]) -> Bool {
  claim result == frame_at(self, struck, step_count).yard.is_repaired()

  @replay(struck)[step_count].yard.is_repaired()
}

pub spec fn frame_at(recording: Recording, struck: [Int], moment: Int) -> Frame {
  claim result.yard.scale == recording.start.scale

  if not (1 <= moment <= step_count) { return Frame { yard: recording.start } }
  before = frame_at(recording, struck, moment - 1)
  if struck.has(moment) { before.skipped() } else { before.played(recording.steps[moment - 1]) }
}

pub spec fn repairs(recording: Recording, struck: [Int]) -> Bool {
  frame_at(recording, struck, step_count).yard.is_repaired()
}

// The steps up to a moment that haven't been struck, in the order that they were recorded.
spec fn survivors(recording: Recording, struck: [Int], moment: Int) -> [Direction] {
  if not (1 <= moment <= step_count) { return [] }
  earlier = survivors(recording, struck, moment - 1)
  if struck.has(moment) { earlier } else { earlier + [recording.steps[moment - 1]] }
}

// The yard after a piglet who knows nothing of striking has taken each of these steps once.
spec fn walked(start: Yard, steps: [Direction]) -> Yard {
  last = steps.last() else return start
  Frame { yard: walked(start, steps[..steps.size - 1]) }.played(last).yard
}

// At every moment, the yard is what the surviving steps make of it in their original order, with
// exactly one turn for each, whether it's blocked or not.
pub proof fn survivors_replay_in_order(recording: Recording, struck: [Int], moment: Int) {
  require 0 <= moment <= step_count

  spec frame = frame_at(recording, struck, moment)
  spec steps = survivors(recording, struck, moment)
  claim frame.yard == walked(recording.start, steps)

  if moment > 0 { survivors_replay_in_order(recording, struck, moment - 1) }
}

// A moment depends only on which of the steps up to it are struck. So neither a later strike nor
// the order in which the strikes were made can change it.
pub proof fn same_strikes_same_frame(recording: Recording, a: [Int], b: [Int], moment: Int) {
  require 0 <= moment <= step_count
  require every step in 1..=moment { a.has(step) == b.has(step) }
  claim frame_at(recording, a, moment) == frame_at(recording, b, moment)

  if moment > 0 { same_strikes_same_frame(recording, a, b, moment - 1) }
}
