// Puts what happens in a story into words.
import ./attempt { Attempt }
import ./grid { Direction }
import ./story { Frame, smashes_at }
import ./yard { Deed, Kind }

pub fn describe_moment(frames: [Frame], steps: [Direction], moment: Int) -> Text {
  if moment == 0 {
    return "The piglet is on the scale, and about to wriggle off."
  }

  (before, after) = (frames[moment - 1].yard, frames[moment].yard)
  deed = frames[moment].deed else return "Struck out. This step never happened."

  var sentences: List<Text> = [describe_deed(deed, steps[moment - 1].name)]
  match smashes_at(frames, moment) {
    0 => if after.is_piglet_home() and not before.is_piglet_home() {
      sentences.push("It's on the scale.")
    }
    1 => sentences.push("Crack! There goes a nest.")
    smashed => sentences.push("Crack! There go {smashed} nests.")
  }

  sentences.join(" ")
}

fn describe_deed(deed: Deed, way: Str) -> Text {
  match deed {
    :trotted => "The piglet trots {way}."
    :pushed(:bucket) => "The piglet kicks a bucket {way}."
    :pushed(:gate(_)) => "The piglet barges {way} through a gate."
    :pushed(kind) => "The piglet shoves {noun(kind)} {way}."
    :blocked(none) => "The piglet tries to go {way}, and bumps into the fence."
    :blocked(some(:goose(_))) => "The piglet tries to go {way}, and is honked at by a goose."
    :blocked(some(kind)) => "The piglet tries to go {way}, but {noun(kind)} won't budge."
  }
}

// How the new story stands beside the old one.
pub fn describe_departure(attempt: Attempt) -> Text {
  if attempt.struck.is_empty() {
    return "This is the story as it was recorded. Strike a step to change it."
  }

  departure =
    attempt.departure() else return "Nothing has changed, because you've struck only bumps."
  match attempt.reunion() {
    some(reunion) =>
      "The new story departs at step {departure}, but rejoins the old at step {reunion}."
    none => "The new story departs from the old at step {departure}."
  }
}

table noun(kind: Kind) -> Str {
  :bale     => "a bale"
  :bucket   => "a bucket"
  :gate(_)  => "a gate"
  :goose(_) => "a goose"
  :post     => "a gatepost"
  :tree     => "a tree"
  :trough   => "the trough"
}
