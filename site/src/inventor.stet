// Makes up rampages. It takes a harmless walk that ends on the scale, and slips in a few wrong
// steps, each of which throws the piglet off its course and into some eggs a little later.
import random { Rng }
import ./grid { Direction, Square, opposite }
import ./rampage { Par, Rampage }
import ./solver
import ./story { Frame, Recording, step_count }
import ./yard { Yard }

// The wrong steps of a plain rampage needn't smash anything, so it suits yards that have few eggs
// or little room.
pub type Mischief = smashing | plain

// The liveliest of `tries` rampages that need exactly `par` strikes, if there was one. The same
// arguments always give the same rampage. Wild addresses rely on that, so even a change to the
// order in which the dice are thrown sends them somewhere else.
pub fn invent(
  start: Yard,
  par: Par,
  seed: Int,
  tries: Int,
  mischief: Mischief = :smashing,
) -> Rampage? {
  var dice = random.new(seed), candidates = List<(Int, Recording)>()
  for _ in 0..tries {
    walk = harmless_walk(start, step_count - par, edit dice) else continue
    steps = match mischief {
      :smashing => with_smashing_steps(start, walk, par, edit dice) else continue
      :plain => with_plain_steps(walk, par, edit dice)
    }

    recording = Recording { start: copy start, steps }
    frames = recording.replay([])
    if ends_badly(frames[step_count].yard, mischief) {
      candidates.push((liveliness(frames), recording))
    }
  }

  liveliest_without_shortcut(candidates, par)
}

fn ends_badly(ending: Yard, mischief: Mischief) -> Bool {
  match mischief {
    :smashing => not ending.is_piglet_home()
    :plain => not ending.is_repaired()
  }
}

fn liveliest_without_shortcut(take candidates: List<(Int, Recording)>, par: Par) -> Rampage? {
  candidates.sort_by(((score, _)) => -score)
  for (_, recording) in take candidates {
    has_shortcut = solver.fewest_more(recording, [], par - 1) is not none
    if not has_shortcut { return Rampage.checked(recording, par) }
  }

  none
}

// Returns none if the walk gets stuck, or doesn't end on the scale.
fn harmless_walk(start: Yard, length: Int, edit dice: Rng) -> List<Direction>? {
  var yard = start, steps = List<Direction>(), visited: List<Square> = [start.piglet]
  for steps_left in reverse 0..length {
    appeals = Direction.all.map(step => appeal(yard, step, steps.last(), visited, steps_left))
    step = Direction.all[try dice.weighted(appeals)]
    _ = yard.take_turn(step)
    steps.push(step)
    visited.push(yard.piglet)
  }

  if yard.is_repaired() { steps } else { none }
}

// How much a piglet fancies a step. It likes to push things and to see new places.
fn appeal(
  yard: Yard,
  step: Direction,
  last: Direction?,
  visited: [Square],
  steps_left: Int,
) -> F64 {
  var next = yard
  deed = next.take_turn(step)
  if next.smashed_count() > 0 or next.piglet.distance_to(next.scale) > steps_left { return 0.0 }
  if deed is :blocked(_) { return 0.1 }
  if deed is :pushed(_) { return 8.0 }
  if last == opposite(step) { return 0.15 }
  if visited.has(next.piglet) { 1.0 } else { 3.0 }
}

// Cuts the walk into `count` stretches, and spoils each. A player who mends one stretch sees the
// first smash move on into the next, and so knows that they're getting somewhere.
fn with_smashing_steps(
  start: Yard,
  walk: [Direction],
  count: Int,
  edit dice: Rng,
) -> List<Direction>? {
  var yard = start, steps = List<Direction>()
  for i in 0..count {
    stretch = walk[i * walk.size / count..(i + 1) * walk.size / count]
    steps.extend(try spoiled(yard, stretch, edit dice))
    for step in stretch { _ = yard.take_turn(step) }
  }

  steps
}

// The stretch with one more step in it, which leads to a smash but isn't the one that makes it.
fn spoiled(yard: Yard, stretch: [Direction], edit dice: Rng) -> List<Direction>? {
  for _ in 0..12 {
    at = dice.between(1, stretch.size - 2)
    wrong_step = Direction.all[dice.below(4)]
    if wrong_step == stretch[at - 1] or wrong_step == stretch[at] { continue }
    steps = stretch[..at] + [wrong_step] + stretch[at..]
    if first_smash(yard, steps) is some(smash) and smash > at + 1 { return steps }
  }

  none
}

fn first_smash(start: Yard, steps: [Direction]) -> Int? {
  var yard = start
  for i, step in steps {
    _ = yard.take_turn(step)
    if yard.smashed_count() > 0 { return i }
  }

  none
}

// Wrong steps that come late, and all go one way, are the least likely to cancel out.
fn with_plain_steps(take steps: List<Direction>, count: Int, edit dice: Rng) -> List<Direction> {
  earliest = if dice.chance(0.25) { steps.size } else { dice.below(steps.size) }
  var way = Direction.all[dice.below(4)]
  for _ in 0..count {
    steps.insert(dice.between(earliest, steps.size), way)
    if dice.chance(0.25) { way = Direction.all[dice.below(4)] }
  }

  steps
}

// A rampage is worth watching if it smashes and pushes a lot, roams widely, and seldom stalls.
fn liveliness(frames: [Frame]) -> Int {
  smashes = frames[step_count].yard.smashed_count()
  pushes = frames.count(frame => frame.deed is some(:pushed(_)))
  stalls = frames.count(frame => frame.deed is some(:blocked(_)))
  squares = Set.of(frames.map(frame => frame.yard.piglet)).size
  6 * smashes + 3 * pushes + squares - 2 * stalls
}
