// A yard and some steps, as their maker lays them out and edits them.
import json { Json }
import ./grid { Direction, Spot, Square, spot_beside, spot_of, square_at, square_count }
import ./story { Frame, Recording, step_count }
import ./yard { Kind, Nest, Thing, Yard }

part conversion

pub const most_geese = 4

pub type Piece =
  | grass
  | scale
  | nest
  | bale
  | bucket
  | tree
  | trough
  | post
  | gate(post_side: Direction)
  | goose(heading: Direction)

pub type EditError = on_the_scale | no_post | too_many_geese | too_many_steps | no_such_step

// There's a piece for each square, so the order of building leaves no trace.
pub type Design { pub readonly pieces: List<Piece>, pub readonly steps: List<Direction> }
  claim @pieces.size == square_count and @steps.size <= step_count
  claim @pieces.count(piece => piece == :scale) == 1
  claim @pieces.count(piece => piece is :goose(_)) <= most_geese
  claim every spot, piece in @pieces { not is_loose_gate(@pieces, spot, piece) }

pub Design is Json

fn has_post(pieces: [Piece], spot: Int, side: Direction) -> Bool {
  spot_beside(spot, side) is some(beside) and pieces.get(beside) == some(:post)
}

pub fn is_loose_gate(pieces: [Piece], spot: Int, piece: Piece) -> Bool {
  piece is :gate(side) and not has_post(pieces, spot, side)
}

// Bare grass, with the scale in the middle.
pub fn Design.new() -> Design {
  var pieces = List.filled(square_count, Piece.grass)
  pieces[square_count / 2] = :scale
  Design { pieces, steps: [] }
}

// Returns none if the pieces or the steps break a rule.
pub fn Design.of(take pieces: List<Piece>, take steps: List<Direction>) -> Design? {
  claim if result is some(made) { made.pieces == old pieces and made.steps == old steps }
  claim every design: Design {
    if design.pieces == old pieces and design.steps == old steps { result == design }
  }

  if pieces.size != square_count or steps.size > step_count { return none }
  if pieces.count(piece => piece == :scale) != 1 { return none }
  if pieces.count(piece => piece is :goose(_)) > most_geese { return none }
  for spot, piece in pieces {
    if is_loose_gate(pieces, spot, piece) { return none }
  }

  Design { pieces, steps }
}

// The sides of a square on which there's a post for a gate to hang from.
pub fn Design.post_sides(self, spot: Spot) -> List<Direction> {
  Direction.all.filter(side => has_post(@pieces, spot, side))
}

pub fn Design.place(edit self, piece: Piece, spot: Spot) {
  spec before = old @pieces
  spec other_geese =
    before.count(other => other is :goose(_)) - (if before[spot] is :goose(_) { 1 } else { 0 })
  claim fails
    == ((before[spot] == :scale and piece != :scale)
      or (piece is :gate(side) and not has_post(before, spot, side))
      or (piece is :goose(_) and other_geese == 4))
  claim if fails { identical(self, old self) } else { @pieces[spot] == piece }
  claim @steps == old @steps

  // All else stays, but for a scale that has moved and the gates of a post that has gone.
  claim every other, was in before {
    if succeeds and other != spot {
      is_gone = (was == :scale and piece == :scale)
        or (was is :gate(side) and spot_beside(other, side) == spot and piece != :post)
      @pieces[other] == if is_gone { :grass } else { was }
    }
  }

  if @pieces[spot] == :scale and piece != :scale { fail EditError.on_the_scale }
  if is_loose_gate(@pieces, spot, piece) { fail EditError.no_post }
  is_new_goose = piece is :goose(_) and @pieces[spot] is not :goose(_)
  if is_new_goose and @pieces.count(other => other is :goose(_)) == most_geese {
    fail EditError.too_many_geese
  }

  var pieces = copy @pieces
  if piece == :scale { pieces[@scale_spot()] = :grass }
  pieces[spot] = piece
  @pieces = without_loose_gates(pieces)
}

fn without_loose_gates(pieces: [Piece]) -> List<Piece> {
  var kept = List<Piece>()
  for spot, piece in pieces {
    kept.push(if is_loose_gate(pieces, spot, piece) { :grass } else { piece })
  }

  kept
}

fn Design.scale_spot(self) -> Spot { @pieces.find(:scale) else panic("a design has a scale") }

// Steps are numbered from 1, and a new one takes the number that it's given.
pub fn Design.insert_step(edit self, number: Int, direction: Direction) {
  spec before = old @steps
  claim succeeds == (before.size < 30 and 1 <= number <= before.size + 1)
  claim @pieces == old @pieces
  claim @steps
    == if fails { before } else { before[..number - 1] + [direction] + before[number - 1..] }

  if @steps.size == step_count { fail EditError.too_many_steps }
  if not (1 <= number <= @steps.size + 1) { fail EditError.no_such_step }
  @steps.insert(number - 1, direction)
}

pub fn Design.change_step(edit self, number: Int, direction: Direction) {
  claim succeeds == (1 <= number <= old @steps.size)
  claim @pieces == old @pieces
  claim @steps == if fails { old @steps } else { (old @steps).with_item_at(number - 1, direction) }

  if not (1 <= number <= @steps.size) { fail EditError.no_such_step }
  @steps[number - 1] = direction
}

pub fn Design.remove_step(edit self, number: Int) {
  claim succeeds == (1 <= number <= old @steps.size)
  claim @pieces == old @pieces
  claim @steps == if fails { old @steps } else { (old @steps).without(number - 1) }

  if not (1 <= number <= @steps.size) { fail EditError.no_such_step }
  _ = @steps.remove(number - 1)
}
