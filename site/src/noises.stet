// Which noise goes with each step. A noise is one tone that slides from a pitch to another.
import ./story { Frame, smashes_at }

pub table Noise | from_hertz: F64 | to_hertz: F64 | seconds: F64 | is_harsh: Bool {
  patter        | 420.0           | 520.0         | 0.06         | false
  thud          | 150.0           | 60.0          | 0.16         | false
  rustle        | 210.0           | 150.0         | 0.2          | false
  clang         | 1250.0          | 1100.0        | 0.3          | false
  creak         | 180.0           | 340.0         | 0.26         | true
  honk          | 440.0           | 370.0         | 0.2          | true
  crack         | 1900.0          | 160.0         | 0.2          | true
  snip          | 2400.0          | 3200.0        | 0.05         | false
  hooray        | 520.0           | 1560.0        | 0.7          | false
}

pub fn noise_at(frames: [Frame], moment: Int) -> Noise? {
  if moment == 0 { return none }
  if moment == frames.size - 1 and frames[moment].yard.is_repaired() { return Noise.hooray }
  if smashes_at(frames, moment) > 0 { return Noise.crack }

  noise: Noise = match frames[moment].deed {
    none => :snip
    some(:trotted) => :patter
    some(:pushed(:bucket)) => :clang
    some(:pushed(:gate(_))) => :creak
    some(:pushed(_)) => :rustle
    some(:blocked(some(:goose(_)))) => :honk
    some(:blocked(_)) => :thud
  }

  noise
}
