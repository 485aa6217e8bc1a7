import ./helpers { sketch, steps_from, yard_from }

fn after(corner: [Str], letters: Str) -> Yard {
  var yard = yard_from(corner)
  for step in steps_from(letters) { _ = yard.take_turn(step) }
  yard
}

test "the piglet trots a square at a time, and smashes the eggs that it treads on" {
  expect sketch(after(["S . e . e"], "RRR")) == ["S . x P e . ."]
}

test "the fence, trees, troughs and posts block the piglet" {
  var yard = yard_from(["S T", "W"])
  expect yard.take_turn(:up) == :blocked(none)
  expect yard.take_turn(:left) == :blocked(none)
  expect yard.take_turn(:right) == :blocked(some(:tree))
  expect yard.take_turn(:down) == :blocked(some(:trough))
  expect sketch(after(["S +"], "R")) == ["P + . . . . ."]
  expect sketch(after(["S"], "RRRRRRRRDDDDDD"), rows: 5)[4] == ". . . . . . P"
}

test "a bale moves one square, and flattens eggs" {
  expect sketch(after(["S H . e"], "R")) == ["S P H e . . ."]
  expect after(["S H e"], "R").smashed_count() == 1
}

test "a bale or a bucket with something behind it won't budge" (mark: Bool) {
  pushed = if mark { "H" } else { "b" }
  expect sketch(after(["S {pushed} H"], "R")) == ["P {pushed} H . . . ."]
  expect sketch(after([". . . . . S {pushed}"], "R")) == [". . . . . P {pushed}"]
}

test "a bucket rolls until it meets something, through any eggs" {
  expect sketch(after(["S b . e . H e"], "R")) == ["S P . x b H e"]
  expect sketch(after(["S b e e"], "R")) == ["S P x x . . b"]
}

test "a gate swings a quarter turn round its post, and sweeps the corner" {
  expect sketch(after(["S = e", ". + ."], "R"), rows: 2) == ["S P x . . . .", ". + = . . . ."]
  expect sketch(after([". = S", ". + ."], "L"), rows: 2) == [". P S . . . .", "= + . . . . ."]
  expect after(["S = .", ". + e"], "R").smashed_count() == 1
}

test "a gate won't swing from its end, or into something" {
  expect sketch(after(["S = +"], "R")) == ["P = + . . . ."]
  expect sketch(after(["S = H", ". + ."], "R")) == ["P = H . . . ."]
  expect sketch(after(["S = e", ". + b"], "R")) == ["P = e . . . ."]
}

test "a goose waddles once a turn, and turns round at eggs, things, the piglet and the fence" {
  expect sketch(after(["S > . . e"], "UU")) == ["P . . G e . ."]
  expect sketch(after(["S > . . e"], "UUUU")) == ["P . G . e . ."]
  expect sketch(after(["S . . > H"], "UU")) == ["P . G . H . ."]
  expect sketch(after(["S . . . . . >"], "UU")) == ["P . . . . G ."]
  expect sketch(after(["S . <"], "RU")) == ["S P . G . . ."]
}

test "a goose turns round at a smashed nest, as it does at a whole one" {
  expect sketch(after(["S e . . <"], "RL")) == ["P x G . . . ."]
  expect sketch(after(["S e . . <"], "RLU")) == ["P x G . . . ."]
  expect sketch(after(["S e . . <"], "RLUU")) == ["P x . G . . ."]
}

test "every goose moves, whatever has blocked the piglet" {
  blocker = each("T", "W", "H H")
  yard = after(["S {blocker}", "> . . . . . <"], each("R", "U"))
  expect sketch(yard, rows: 2)[1] == ". G . . . G ."
}

test "of two geese that want a square, the one that's listed first gets it" {
  expect sketch(after(["S > . <"], "U")) == ["P . G G . . ."]
  expect sketch(after(["S > . <"], "UU")) == ["P . G . G . ."]
}

test "a goose can follow one that has just moved, but not one that has yet to" {
  expect sketch(after(["S . < <"], "U")) == ["P G G . . . ."]
  expect sketch(after(["S > >"], "U")) == ["P G . G . . ."]
}

test "a goose can't be pushed, and stops a bucket" {
  expect sketch(after(["S >"], "R")) == ["P . G . . . ."]
  expect sketch(after(["S b . . > . e"], "R")) == ["S P . b . G e"]
}

test "a yard is repaired only with whole eggs and the piglet on the scale" {
  expect after(["S . e"], "RL").is_repaired()
  expect not after(["S . e"], "R").is_repaired()
  expect not after(["S . e"], "RRLL").is_repaired()
}

test "things can't start on top of each other, or outside the fence" {
  (corner, next) = (Square { x: 0, y: 0 }, Square { x: 1, y: 0 })
  bale = Thing { kind: :bale, at: next }
  expect Yard.of(corner, [bale], []) is not none
  expect Yard.of(next, [bale], []) is none
  expect Yard.of(corner, [bale, bale], []) is none
  expect Yard.of(corner, [Thing { kind: :gate(Square { x: 1, y: -1 }), at: next }], []) is none
  expect Yard.of(Square { x: 7, y: 0 }, [], []) is none
}
