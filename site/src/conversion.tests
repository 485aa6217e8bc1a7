import ./chapters { chapters }

test "whatever is placed, the design has a yard" (placings: List<(Piece, Spot)>) {
  var design = Design()
  for (piece, spot) in placings {
    design.place(piece, spot) catch _ { continue }
  }

  expect design.yard().nests.size == design.pieces.count(piece => piece == :nest)
}

// Wild rampages are set in these yards too.
test "a copy of a chapter has just its yard and steps" {
  recording = chapters[each(0..chapters.size)].rampage().recording
  design = Design.copy_of(recording)
  expect design.yard() == recording.start and design.steps == recording.steps
}
