import ./helpers { recording_from }

test "a rampage needs a repair that's within its allowance" {
  recording = recording_from(["S . . e"], "RRRRL")
  expect Rampage.checked(recording, 2) is none
  expect Rampage.checked(recording, 3).map(rampage => rampage.par()) == 3
  expect Rampage.checked(recording, 4).map(rampage => rampage.par()) == 3
}

test "a walk that does no harm isn't a rampage" {
  expect Rampage.checked(recording_from(["S . . e"], "RL"), 3) is none
}
