part of design

// Turns a design into the yard that's played, and a recording back into a design.

// The things are listed in reading order, which is the order in which geese move.
pub fn Design.yard(self) -> Yard {
  claim never panics
  claim result.scale.is_in_yard() and @pieces[spot_of(result.scale)] == :scale
  claim result.piglet == result.scale
  claim stand_in_order(result.things, @pieces, square_count)
  claim are_laid(result.nests, @pieces, square_count)

  var things = List<Thing>(), nests = List<Nest>()
  for spot, piece in @pieces {
    invariant stand_in_order(things, @pieces, spot) and are_laid(nests, @pieces, spot)

    at = square_at(spot)
    if piece == :nest { nests.push(Nest { at }) }
    if kind_of(piece, at) is some(kind) { things.push(Thing { kind, at }) }
  }

  Yard.of(square_at(@scale_spot()), things, nests) else panic("a design's things can't overlap")
}

// Whether these are just the things of the first `count` squares, in reading order.
spec fn stand_in_order(things: [Thing], pieces: [Piece], count: Int) -> Bool {
  require count <= pieces.size

  things.all(
    thing => thing.at.is_in_yard()
      and spot_of(thing.at) < count
      and kind_of(pieces[spot_of(thing.at)], thing.at) == thing.kind
  )
    and (every later in 0..things.size {
      every earlier in 0..later { spot_of(things[earlier].at) < spot_of(things[later].at) }
    })
    and every spot in 0..count {
      at = square_at(spot)
      if kind_of(pieces[spot], at) is some(kind) { things.has(Thing { kind, at }) }
    }
}

spec fn are_laid(nests: [Nest], pieces: [Piece], count: Int) -> Bool {
  require count <= pieces.size

  nests.all(nest => nest.is_whole and nest.at.is_in_yard() and pieces[spot_of(nest.at)] == :nest)
    and every spot in 0..count {
      if pieces[spot] == :nest { nests.has(Nest { at: square_at(spot) }) }
    }
}

fn kind_of(piece: Piece, at: Square) -> Kind? {
  match piece {
    :grass | :scale | :nest => none
    :bale => some(:bale)
    :bucket => some(:bucket)
    :tree => some(:tree)
    :trough => some(:trough)
    :post => some(:post)
    :gate(side) => some(:gate(at.toward(side)))
    :goose(heading) => some(:goose(heading))
  }
}

// A frame for the start, and one for each step so far.
pub fn Design.frames(self) -> List<Frame> { story.replay(@yard(), @steps, []) }

// The design of a rampage that's already there.
pub fn Design.copy_of(recording: Recording) -> Design {
  var pieces = List.filled(square_count, Piece.grass)
  pieces[spot_of(recording.start.scale)] = :scale
  for nest in recording.start.nests { pieces[spot_of(nest.at)] = :nest }
  for thing in recording.start.things { pieces[spot_of(thing.at)] = piece_of(thing) }
  Design.of(pieces, recording.steps) else panic("a rampage's yard breaks the workshop's rules")
}

fn piece_of(thing: Thing) -> Piece {
  match thing.kind {
    :bale => :bale
    :bucket => :bucket
    :tree => :tree
    :trough => :trough
    :post => :post
    :gate(post) => {
      side = Direction.all.first_where(way => thing.at.toward(way) == post)
      :gate(side else panic("a gate is beside its post"))
    }
    :goose(heading) => :goose(heading)
  }
}
