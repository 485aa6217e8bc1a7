import ./helpers { steps_from, yard_from }

fn built(placings: [(Piece, Spot)]) -> Design {
  var design = Design()
  for (piece, spot) in placings {
    design.place(piece, spot) catch _ { panic("it was refused") }
  }

  design
}

test "a new design is bare, with the scale in the middle" {
  expect Design().yard() == yard_from([".", ".", ". . . S"]) and Design().steps.is_empty()
}

test "each piece stands where it's put, and the things are in reading order" {
  design = built([
    (:goose(:up), 9),
    (:post, 8),
    (:gate(:right), 7),
    (:trough, 6),
    (:tree, 5),
    (:bucket, 4),
    (:bale, 3),
    (:nest, 2),
    (:goose(:left), 1),
    (:scale, 0),
  ])

  expect design.yard() == yard_from(["S < e H b T W", "= + ^"])
}

test "the scale moves onto anything, and nothing replaces it" {
  var design = built([(:post, 0), (:gate(:left), 1), (:scale, 0)])
  expect design.yard() == yard_from(["S"])
  expect design.place(each(Piece.grass, Piece.bale), 0) fails EditError.on_the_scale
}

test "a gate needs its post, and not one at the other end of the next row" {
  var design = built([(:post, 7)])
  expect design.post_sides(6) == [] and design.post_sides(0) == [:down]
  expect design.place(:gate(:right), 6) fails EditError.no_post
  expect design.place(:gate(:right), 0) fails EditError.no_post
}

test "replacing a post removes just its own gates, unless that's with a post" {
  var design =
    built([(:post, 1), (:post, 3), (:gate(:left), 2), (:gate(:up), 8), (:gate(:left), 4)])
  before = design
  design.place(:post, 1)
  expect design == before
  design.place(:tree, 1)
  expect design == built([(:tree, 1), (:post, 3), (:gate(:left), 4)])
}

test "a fifth goose is refused, but one of the four can be turned" {
  var design = built([0, 1, 2, 3].map(spot => (Piece.goose(:up), Spot(spot))))
  expect design.place(:goose(:up), 4) fails EditError.too_many_geese
  design.place(:goose(:down), 3)
  expect design.pieces[3] == :goose(:down)
}

test "any step can be changed, inserted or removed, and there are thirty at most" {
  var design = Design()
  for i, step in steps_from("UDL") { design.insert_step(i + 1, step) }
  design.insert_step(1, :right)
  design.change_step(4, :up)
  design.remove_step(2)
  expect design.steps == steps_from("RDU") and design.frames().size == 4
  expect design.remove_step(4) fails EditError.no_such_step
  for _ in 0..27 { design.insert_step(1, :up) }
  expect design.insert_step(each(1, 31), :up) fails EditError.too_many_steps
}
