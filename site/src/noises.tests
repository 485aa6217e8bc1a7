import ./helpers { recording_from }

test "each step makes the noise of what it does" {
  frames = recording_from(["S . b H e", "b"], "RRUDLD").replay([4])
  expect List.filled_by(7, moment => noise_at(frames, moment).map(noise => noise.name) else "")
    == ["", "patter", "thud", "thud", "snip", "patter", "clang"]
  expect noise_at(recording_from(["S H e"], "R").replay([]), 1) == some(:crack)
}

test "a bale rustles, a gate creaks and a goose honks" {
  (mark, noise) = each(("H", Noise.rustle), ("=", Noise.creak), (">", Noise.honk))
  expect noise_at(recording_from(["S {mark}", ". +"], "R").replay([]), 1) == noise
}

test "only a repaired story ends in a cheer" {
  recording = recording_from(["S"], "R")
  expect noise_at(recording.replay([1]), 30) == some(:hooray)
  expect noise_at(recording.replay([]), 30) == some(:thud)
}
