// Wild rampages, which are invented on the spot in the chapters' yards.
import random
import ./chapters { chapters }
import ./inventor { invent }
import ./rampage { Par, Rampage }
import ./seeds { Seed, seed_count }

// Only the first twelve yards are used, so that a new chapter doesn't change where addresses lead.
const yard_count = 12
const tries_in_a_yard = 250

// Nearly every seed finds its rampage in the first few yards, so running out of them is a bug.
const most_yards = 200

// The same par and seed give the same rampage to everyone, so that a link to one can be shared.
pub fn wild_rampage(par: Par, seed: Seed) -> Rampage {
  var dice = random.new(seed)
  for _ in 0..most_yards {
    start = chapters[dice.below(yard_count)].yard()
    if invent(start, par, dice.below(seed_count), tries_in_a_yard) is some(found) { return found }
  }

  panic("no wild rampage could be invented")
}
