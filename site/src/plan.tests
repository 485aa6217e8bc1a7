const bare_rows = "\n. . . . . . .".repeat(4)

expect read_yard("S e H b = + T" + bare_rows) is not none
expect read_yard(". . . . . . ." + bare_rows) is none
expect read_yard("S S . . . . ." + bare_rows) is none
expect read_yard("S = . + . . ." + bare_rows) is none
expect read_yard("S ? . . . . ." + bare_rows) is none
expect read_yard("S . . . . ." + bare_rows) is none

// The order matters, since the geese move in it.
test "each mark is read as its own thing, row by row" {
  plan = "S e H b = + T\nW ^ > v < . e" + "\n. . . . . . .".repeat(3)
  yard = read_yard(plan) else panic("the plan can't be read")
  expect yard.scale == Square { x: 0, y: 0 } and yard.piglet == yard.scale
  expect yard.nests == [Nest { at: Square { x: 1, y: 0 } }, Nest { at: Square { x: 6, y: 1 } }]
  expect yard.nests.all(nest => nest.is_whole)
  expect yard.things.map(thing => (thing.kind, thing.at.x, thing.at.y)) == [
    (:bale, 2, 0),
    (:bucket, 3, 0),
    (:gate(Square { x: 5, y: 0 }), 4, 0),
    (:post, 5, 0),
    (:tree, 6, 0),
    (:trough, 0, 1),
    (:goose(:up), 1, 1),
    (:goose(:right), 2, 1),
    (:goose(:down), 3, 1),
    (:goose(:left), 4, 1),
  ]
}

expect read_steps("UR DL") == some([:up, :right, :down, :left])
expect read_steps("UX") is none
