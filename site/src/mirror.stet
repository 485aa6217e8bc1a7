// Flips a rampage from left to right, into a homemade one.
import ./choice { Choice, Chosen }
import ./design { Design, Piece, is_loose_gate }
import ./draft { Title, longest_title }
import ./grid { Direction, Spot, Square, columns, spot_beside, spot_of, square_at, square_count }
import ./homemade { Flaw, Homemade, first_flaw }
import ./yard { Thing, Yard }

// The mirror is judged afresh, like any other design, since it may play differently.
pub fn mirror_of(chosen: Chosen) -> Choice fails Flaw {
  spec image = mirrored(Design.copy_of(chosen.rampage.recording))
  claim succeeds == (first_flaw(image) is none)
  claim if fails flaw { first_flaw(image) == flaw }
  claim if succeeds { result is :homemade(made, _) and made.design == image }

  made = Homemade.of(mirrored(Design.copy_of(chosen.rampage.recording)))
  :homemade(made, mirror_title(chosen.choice.title()))
}

fn mirror_title(shown: Str) -> Title { "Mirror of {shown}".first_chars(longest_title) }

// Geese move in reading order, so two that start in one row take their turns the other way round in
// the mirror. That can only matter if they meet, which they can't if both keep to their columns.
pub fn may_play_differently(start: Yard) -> Bool {
  start.things.any(
    goose => goose.kind is :goose(:left | :right) and has_goose_in_line(start.things, goose)
  )
}

fn has_goose_in_line(things: [Thing], goose: Thing) -> Bool {
  things.any(other => other.kind is :goose(_) and other != goose and other.at.y == goose.at.y)
}

// The same yard and steps, flipped from left to right.
fn mirrored(design: Design) -> Design {
  claim never panics
  claim every spot, piece in design.pieces {
    column = spot % 7
    is_image(piece, result.pieces[spot - column + (6 - column)])
  }

  claim result.steps.size == design.steps.size
  claim every i, step in design.steps { points_as_image(step, result.steps[i]) }

  pieces = reflected(design.pieces.map(flipped_piece))
  prove every spot in 0..square_count { not is_loose_gate(pieces, spot, pieces[spot]) } by {
    if pieces[spot] is :gate(side) { neighbors_stay_together(spot, side) }
  }

  Design.of(pieces, design.steps.map(flipped)) else panic("a flip keeps the workshop's rules")
}

// Reverses each row.
fn reflected(take pieces: List<Piece>) -> List<Piece> {
  require pieces.size == square_count
  claim is_permutation(result, old pieces)
  claim every spot in 0..square_count { result[spot] == (old pieces)[spot_across(spot)] }

  for spot in 0..square_count {
    invariant every other in 0..square_count {
      is_swapped = other < spot or spot_across(other) < spot
      pieces[other] == (old pieces)[if is_swapped { spot_across(other) } else { other }]
    }

    if spot < spot_across(spot) { pieces.swap(spot, spot_across(spot)) }
  }

  pieces
}

// So a gate keeps its post.
proof fn neighbors_stay_together(spot: Spot, side: Direction) {
  claim if spot_beside(spot_across(spot), flipped(side)) is some(beside) {
    spot_beside(spot, side) == spot_across(beside)
  }
}

fn spot_across(spot: Spot) -> Spot {
  square = square_at(spot)
  spot_of(Square { x: columns - 1 - square.x, y: square.y })
}

fn flipped_piece(piece: Piece) -> Piece {
  match piece {
    :gate(post_side) => :gate(flipped(post_side))
    :goose(heading) => :goose(flipped(heading))
    else => piece
  }
}

table flipped(direction: Direction) -> Direction {
  :up    => :up
  :right => :left
  :down  => :down
  :left  => :right
}

// These two use none of the mirror's helpers, so that one slip can't change both.
spec fn is_image(piece: Piece, image: Piece) -> Bool {
  match piece {
    :gate(side) => image is :gate(other) and points_as_image(side, other)
    :goose(heading) => image is :goose(other) and points_as_image(heading, other)
    else => image == piece
  }
}

spec fn points_as_image(direction: Direction, image: Direction) -> Bool {
  image.dx == -direction.dx and image.dy == direction.dy
}

pub proof fn mirroring_twice_changes_nothing(design: Design) {
  claim mirrored(mirrored(design)) == design
}
