import ./helpers { design_from }

// If this fails, then links that have been sent now lead to different rampages.
test "every piece and step keeps its letter" {
  design = design_from(["S e H b T W", ". = . ^ > v <", "= + =", ". ="], "URDL")
  letters = "SeHbTWo" + "odoURDL" + "rPloooo" + "ouooooo" + "ooooooo"
  expect spell_yard(design) == letters and spell_steps(design) == "URDL"
  expect read_design(letters, "URDL") == design
}

test "letters that break the workshop's rules are no design" {
  start = each("oo", "SS", "Sl", "SPr", "SUUUUU", "Sx", "Sé", "SooooorP")
  expect read_design(start + "o".repeat(35 - start.size), "") is none
}

test "a design has thirty-five squares, and up to thirty steps" {
  yard = "S" + "o".repeat(34)
  expect read_design(yard, "U".repeat(30)) is not none
  expect read_design(yard, "U".repeat(31)) is none and read_design(yard, "u") is none
  expect read_design(yard + "o", "") is none and read_design(yard[..34], "") is none
}
