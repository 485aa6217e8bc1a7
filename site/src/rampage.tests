import ./helpers { recording_from }

test "a rampage needs a repair that's within the limit, and allows one strike more" {
  recording = recording_from(["S . . e"], "RRRRL")
  expect Rampage.checked(recording, 2) is none
  rampage = Rampage.checked(recording, each(3, 4, 5)) else panic("this has a repair")
  expect rampage.par() == 3 and rampage.allowance == 4
}

test "a walk that does no harm isn't a rampage" {
  expect Rampage.checked(recording_from(["S . . e"], "RL"), 3) is none
}
