// The numbers from which rampages are invented.

pub const seed_count = 1_000_000
pub type Seed = Int where 0 <= it < seed_count

pub fn new_seed() -> Seed { Random.below(seed_count) }
