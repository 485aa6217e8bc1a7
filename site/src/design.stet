// A yard and some steps, as their maker lays them out.
import json { Json }
import ./grid { Direction, Square, columns, flipped, rows }
import ./story { Frame, Recording, step_count }
import ./yard { Kind, Nest, Thing, Yard }

pub const square_count = columns * rows
pub const most_geese = 4

// Squares are numbered from 0, in reading order.
pub type Spot = Int where 0 <= it < square_count

pub fn square_at(spot: Int) -> Square { Square { x: spot % columns, y: spot / columns } }

pub fn spot_of(square: Square) -> Spot {
  require square.is_in_yard()
  claim square_at(result) == square

  square.y * columns + square.x
}

pub fn spot_beside(spot: Int, side: Direction) -> Spot? {
  square = square_at(spot).toward(side)
  if square.is_in_yard() { spot_of(square) } else { none }
}

pub type Piece =
  | grass
  | scale
  | nest
  | bale
  | bucket
  | tree
  | trough
  | post
  | gate(post_side: Direction)
  | goose(heading: Direction)

pub type EditError = on_the_scale | no_post | too_many_geese | too_many_steps | no_such_step

// There's a piece for each square, so the order of building leaves no trace.
pub type Design { pub readonly pieces: List<Piece>, pub readonly steps: List<Direction> }
  claim @pieces.size == square_count and @steps.size <= step_count
  claim @pieces.count(piece => piece == :scale) == 1
  claim @pieces.count(piece => piece is :goose(_)) <= most_geese
  claim every spot, piece in @pieces { not is_loose_gate(@pieces, spot, piece) }

pub Design is Json

fn has_post(pieces: [Piece], spot: Int, side: Direction) -> Bool {
  spot_beside(spot, side) is some(beside) and pieces.get(beside) == some(:post)
}

fn is_loose_gate(pieces: [Piece], spot: Int, piece: Piece) -> Bool {
  piece is :gate(side) and not has_post(pieces, spot, side)
}

// Bare grass, with the scale in the middle.
pub fn Design.new() -> Design {
  var pieces = List.filled(square_count, Piece.grass)
  pieces[square_count / 2] = :scale
  Design { pieces, steps: [] }
}

// Returns none if the pieces or the steps break a rule.
pub fn Design.of(take pieces: List<Piece>, take steps: List<Direction>) -> Design? {
  claim if result is some(made) { made.pieces == old pieces and made.steps == old steps }
  claim every design: Design {
    if design.pieces == old pieces and design.steps == old steps { result == design }
  }

  if pieces.size != square_count or steps.size > step_count { return none }
  if pieces.count(piece => piece == :scale) != 1 { return none }
  if pieces.count(piece => piece is :goose(_)) > most_geese { return none }
  for spot, piece in pieces {
    if is_loose_gate(pieces, spot, piece) { return none }
  }

  Design { pieces, steps }
}

// The design of a rampage that's already there.
pub fn Design.copy_of(recording: Recording) -> Design {
  var pieces = List.filled(square_count, Piece.grass)
  pieces[spot_of(recording.start.scale)] = :scale
  for nest in recording.start.nests { pieces[spot_of(nest.at)] = :nest }
  for thing in recording.start.things { pieces[spot_of(thing.at)] = piece_of(thing) }
  Design.of(pieces, recording.steps) else panic("a rampage's yard breaks the workshop's rules")
}

fn piece_of(thing: Thing) -> Piece {
  match thing.kind {
    :bale => :bale
    :bucket => :bucket
    :tree => :tree
    :trough => :trough
    :post => :post
    :gate(post) => {
      side = Direction.all.first_where(way => thing.at.toward(way) == post)
      :gate(side else panic("a gate is beside its post"))
    }
    :goose(heading) => :goose(heading)
  }
}

// The sides of a square on which there's a post for a gate to hang from.
pub fn Design.post_sides(self, spot: Spot) -> List<Direction> {
  Direction.all.filter(side => has_post(@pieces, spot, side))
}

pub fn Design.place(edit self, piece: Piece, spot: Spot) {
  spec before = old @pieces
  spec other_geese =
    before.count(other => other is :goose(_)) - (if before[spot] is :goose(_) { 1 } else { 0 })
  claim fails
    == ((before[spot] == :scale and piece != :scale)
      or (piece is :gate(side) and not has_post(before, spot, side))
      or (piece is :goose(_) and other_geese == 4))
  claim if fails { identical(self, old self) } else { @pieces[spot] == piece }
  claim @steps == old @steps

  // All else stays, but for a scale that has moved and the gates of a post that has gone.
  claim every other, was in before {
    if succeeds and other != spot {
      is_gone = (was == :scale and piece == :scale)
        or (was is :gate(side) and spot_beside(other, side) == spot and piece != :post)
      @pieces[other] == if is_gone { :grass } else { was }
    }
  }

  if @pieces[spot] == :scale and piece != :scale { fail EditError.on_the_scale }
  if is_loose_gate(@pieces, spot, piece) { fail EditError.no_post }
  is_new_goose = piece is :goose(_) and @pieces[spot] is not :goose(_)
  if is_new_goose and @pieces.count(other => other is :goose(_)) == most_geese {
    fail EditError.too_many_geese
  }

  var pieces = copy @pieces
  if piece == :scale { pieces[@scale_spot()] = :grass }
  pieces[spot] = piece
  @pieces = without_loose_gates(pieces)
}

fn without_loose_gates(pieces: [Piece]) -> List<Piece> {
  var kept = List<Piece>()
  for spot, piece in pieces {
    kept.push(if is_loose_gate(pieces, spot, piece) { :grass } else { piece })
  }

  kept
}

fn Design.scale_spot(self) -> Spot { @pieces.find(:scale) else panic("a design has a scale") }

// Steps are numbered from 1, and a new one takes the number that it's given.
pub fn Design.insert_step(edit self, number: Int, direction: Direction) {
  spec before = old @steps
  claim succeeds == (before.size < 30 and 1 <= number <= before.size + 1)
  claim @pieces == old @pieces
  claim @steps
    == if fails { before } else { before[..number - 1] + [direction] + before[number - 1..] }

  if @steps.size == step_count { fail EditError.too_many_steps }
  if not (1 <= number <= @steps.size + 1) { fail EditError.no_such_step }
  @steps.insert(number - 1, direction)
}

pub fn Design.change_step(edit self, number: Int, direction: Direction) {
  claim succeeds == (1 <= number <= old @steps.size)
  claim @pieces == old @pieces
  claim @steps == if fails { old @steps } else { (old @steps).with_item_at(number - 1, direction) }

  if not (1 <= number <= @steps.size) { fail EditError.no_such_step }
  @steps[number - 1] = direction
}

pub fn Design.remove_step(edit self, number: Int) {
  claim succeeds == (1 <= number <= old @steps.size)
  claim @pieces == old @pieces
  claim @steps == if fails { old @steps } else { (old @steps).without(number - 1) }

  if not (1 <= number <= @steps.size) { fail EditError.no_such_step }
  _ = @steps.remove(number - 1)
}

// The same yard and steps, flipped from left to right.
pub fn Design.mirrored(self) -> Design {
  claim never panics
  claim every spot, piece in @pieces {
    column = spot % 7
    is_image(piece, result.pieces[spot - column + (6 - column)])
  }

  claim result.steps.size == @steps.size
  claim every i, step in @steps { points_as_image(step, result.steps[i]) }

  pieces = reflected(@pieces.map(flipped_piece))
  prove every spot in 0..square_count { not is_loose_gate(pieces, spot, pieces[spot]) } by {
    if pieces[spot] is :gate(side) { neighbors_stay_together(spot, side) }
  }

  Design { pieces, steps: @steps.map(flipped) }
}

// Reverses each row.
fn reflected(take pieces: List<Piece>) -> List<Piece> {
  require pieces.size == square_count
  claim is_permutation(result, old pieces)
  claim every spot in 0..square_count { result[spot] == (old pieces)[spot_across(spot)] }

  for spot in 0..square_count {
    invariant every other in 0..square_count {
      is_swapped = other < spot or spot_across(other) < spot
      pieces[other] == (old pieces)[if is_swapped { spot_across(other) } else { other }]
    }

    if spot < spot_across(spot) { pieces.swap(spot, spot_across(spot)) }
  }

  pieces
}

// So a gate keeps its post.
proof fn neighbors_stay_together(spot: Spot, side: Direction) {
  claim if spot_beside(spot_across(spot), flipped(side)) is some(beside) {
    spot_beside(spot, side) == spot_across(beside)
  }
}

fn spot_across(spot: Spot) -> Spot {
  square = square_at(spot)
  spot_of(Square { x: columns - 1 - square.x, y: square.y })
}

fn flipped_piece(piece: Piece) -> Piece {
  match piece {
    :gate(post_side) => :gate(flipped(post_side))
    :goose(heading) => :goose(flipped(heading))
    else => piece
  }
}

// These two use none of the mirror's helpers, so that one slip can't change both.
spec fn is_image(piece: Piece, image: Piece) -> Bool {
  match piece {
    :gate(side) => image is :gate(other) and points_as_image(side, other)
    :goose(heading) => image is :goose(other) and points_as_image(heading, other)
    else => image == piece
  }
}

spec fn points_as_image(direction: Direction, image: Direction) -> Bool {
  image.dx == -direction.dx and image.dy == direction.dy
}

pub proof fn mirroring_twice_changes_nothing(design: Design) {
  claim design.mirrored().mirrored() == design
}

// The things are listed in reading order, which is the order in which geese move.
pub fn Design.yard(self) -> Yard {
  claim never panics
  claim result.scale.is_in_yard() and @pieces[spot_of(result.scale)] == :scale
  claim result.piglet == result.scale
  claim stand_in_order(result.things, @pieces, square_count)
  claim are_laid(result.nests, @pieces, square_count)

  var things = List<Thing>(), nests = List<Nest>()
  for spot, piece in @pieces {
    invariant stand_in_order(things, @pieces, spot) and are_laid(nests, @pieces, spot)

    at = square_at(spot)
    if piece == :nest { nests.push(Nest { at }) }
    if kind_of(piece, at) is some(kind) { things.push(Thing { kind, at }) }
  }

  Yard.of(square_at(@scale_spot()), things, nests) else panic("a design's things can't overlap")
}

// Whether these are just the things of the first `count` squares, in reading order.
spec fn stand_in_order(things: [Thing], pieces: [Piece], count: Int) -> Bool {
  require count <= pieces.size

  things.all(
    thing => thing.at.is_in_yard()
      and spot_of(thing.at) < count
      and kind_of(pieces[spot_of(thing.at)], thing.at) == thing.kind
  )
    and (every later in 0..things.size {
      every earlier in 0..later { spot_of(things[earlier].at) < spot_of(things[later].at) }
    })
    and every spot in 0..count {
      at = square_at(spot)
      if kind_of(pieces[spot], at) is some(kind) { things.has(Thing { kind, at }) }
    }
}

spec fn are_laid(nests: [Nest], pieces: [Piece], count: Int) -> Bool {
  require count <= pieces.size

  nests.all(nest => nest.is_whole and nest.at.is_in_yard() and pieces[spot_of(nest.at)] == :nest)
    and every spot in 0..count {
      if pieces[spot] == :nest { nests.has(Nest { at: square_at(spot) }) }
    }
}

fn kind_of(piece: Piece, at: Square) -> Kind? {
  match piece {
    :grass | :scale | :nest => none
    :bale => some(:bale)
    :bucket => some(:bucket)
    :tree => some(:tree)
    :trough => some(:trough)
    :post => some(:post)
    :gate(side) => some(:gate(at.toward(side)))
    :goose(heading) => some(:goose(heading))
  }
}

// A frame for the start, and one for each step so far.
pub fn Design.frames(self) -> List<Frame> {
  var frames: List<Frame> = [Frame { yard: @yard() }]
  for i, step in @steps { frames.push(frames[i].played(step)) }
  frames
}
