import ./helpers { recording_from }

fn told(corner: [Str], letters: Str, moment: Int, struck: [Int] = []) -> Text {
  recording = recording_from(corner, letters)
  describe_moment(recording.replay(struck), recording.steps, moment)
}

expect told(["S H e"], "R", 1) == "The piglet shoves a bale right. Crack! There goes a nest."
expect told(["e e b S"], "L", 1) == "The piglet kicks a bucket left. Crack! There go 2 nests."
expect told(["S =", ". +"], "R", 1) == "The piglet barges right through a gate."
expect told(["S", "T"], "D", 1) == "The piglet tries to go down, but a tree won't budge."
expect told(["S"], "U", 1) == "The piglet tries to go up, and bumps into the fence."
expect told(["S >"], "R", 1) == "The piglet tries to go right, and is honked at by a goose."
expect told(["S"], "DU", 2) == "The piglet trots up. It's on the scale."
expect told(["S e"], "RR", 2) == "The piglet trots right."
expect told(["S e"], "R", 1, struck: [1]) == "Struck out. This step never happened."
