// What's in the farmyard, and what one step of the piglet's does to it.
import ./grid { Direction, Square, opposite }
import ./laws

// A gate stands on a square beside its post, and swings round that post. A goose is the only
// thing that moves by itself.
pub type Kind =
  | bale
  | bucket
  | gate(post: Square)
  | goose(heading: Direction)
  | post
  | tree
  | trough

pub data Thing { kind: Kind, at: Square }
pub data Nest { at: Square, is_whole: Bool = true }

// What came of a step. One that's blocked by no thing has met the fence.
pub type Deed = trotted | pushed(Kind) | blocked(by: Kind?)

pub type Yard {
  pub readonly scale: Square,
  pub readonly piglet: Square,
  pub readonly things: List<Thing>,
  pub readonly nests: List<Nest>,
}
  claim is_orderly(@piglet, @things)

// Nothing is outside the fence, and no two solid things share a square.
fn is_orderly(piglet: Square, things: [Thing]) -> Bool {
  piglet.is_in_yard()
    and things.all(thing => thing.is_in_yard() and thing.at != piglet)
    and every later in 0..things.size {
      every earlier in 0..later { things[earlier].at != things[later].at }
    }
}

fn Thing.is_in_yard(self) -> Bool {
  if @kind is :gate(post) and not post.is_in_yard() { return false }
  @at.is_in_yard()
}

// Both `Yard.of` and the yard's claim rely on `is_orderly`, so this says what it has to rule out.
pub proof fn nothing_overlaps_or_strays(yard: Yard) {
  claim yard.piglet.is_in_yard()
  claim every i, thing in yard.things {
    thing.at.is_in_yard()
      and thing.at != yard.piglet
      and every j, other in yard.things { i == j or thing.at != other.at }
  }
}

// A yard whose piglet is on the scale. It's none if anything overlaps or is outside the fence.
pub fn Yard.of(scale: Square, take things: List<Thing>, take nests: List<Nest>) -> Yard? {
  claim if result is some(yard) {
    yard.scale == scale
      and yard.piglet == scale
      and yard.things == old things
      and yard.nests == old nests
  }

  if not is_orderly(scale, things) { return none }
  Yard { scale, piglet: scale, things, nests }
}

pub fn Yard.smashed_count(self) -> Size { @nests.count(nest => not nest.is_whole) }

pub fn Yard.is_piglet_home(self) -> Bool { @piglet == @scale }

// Two things of a kind may have swapped squares.
pub fn Yard.looks_like(self, other: Yard) -> Bool {
  @piglet == other.piglet
    and @scale == other.scale
    and @nests == other.nests
    and @things.all(thing => other.things.has(thing))
    and other.things.all(thing => @things.has(thing))
}

// This is the goal of the game.
pub fn Yard.is_repaired(self) -> Bool {
  claim result == (@piglet == @scale and every nest in @nests { nest.is_whole })

  @is_piglet_home() and @nests.all(nest => nest.is_whole)
}

// Plays one turn. The piglet tries to go one square in `direction`, and then the geese move,
// whether it got anywhere or not.
pub fn Yard.take_turn(edit self, direction: Direction) -> Deed {
  claim never panics
  claim terminates
  claim @piglet == if result is :blocked(_) { old @piglet } else { (old @piglet).toward(direction) }

  // What blocks a step, where a pushed thing stops, and which eggs are smashed.
  claim laws.is_deed(old self, direction, result)
  claim laws.things_have_moved(old self, direction, self)
  claim laws.eggs_have_smashed(old self, direction, self)

  // A blocked step smashes nothing, and only the geese move.
  claim if result is :blocked(_) {
    @nests == old @nests and only_geese_differ(@things, old @things)
  }

  // Blocked or not, the step uses its turn: every goose walks on or turns round.
  claim laws.geese_have_moved(old self, self)

  // So no goose ever sits a turn out, and none steps onto a nest, even a smashed one.
  claim every i, thing in old @things {
    if thing.kind is :goose(_) {
      @things[i] != thing
        and (@things[i].at == thing.at or every nest in @nests { nest.at != @things[i].at })
    }
  }

  // Nothing appears or vanishes, and eggs never mend.
  claim @scale == old @scale and @things.size == old @things.size
  claim @nests.size == old @nests.size
  claim every i, nest in @nests { nest.at == (old @nests)[i].at }
  claim every i, nest in @nests {
    if nest.is_whole { (old @nests)[i].is_whole }
  }

  deed = @barge(direction)
  @move_geese()
  deed
}

spec fn only_geese_differ(now: [Thing], before: [Thing]) -> Bool {
  every i, thing in before { thing.kind is :goose(_) or now.get(i) == thing }
}

fn Yard.move_geese(edit self) {
  claim laws.geese_have_moved(old self, self)
  claim @things.size == old @things.size and only_geese_differ(@things, old @things)

  for index in 0..@things.size { @waddle(index) }
}

// A goose goes straight on, or spends its turn in turning round. It never treads on eggs.
fn Yard.waddle(edit self, index: Int) {
  :goose(heading) = @things[index].kind else return
  ahead = @things[index].at.toward(heading)
  if @is_clear(ahead) and not @nests.any(nest => nest.at == ahead) {
    @things[index].at = ahead
  } else {
    @things[index].kind = :goose(opposite(heading))
  }
}

fn Yard.barge(edit self, direction: Direction) -> Deed {
  claim laws.is_deed(old self, direction, result)
  claim laws.things_have_moved(old self, direction, self)
  claim laws.eggs_have_smashed(old self, direction, self)
  claim every i, thing in old @things {
    if thing.kind is :goose(_) { @things[i] == thing }
  }

  ahead = @piglet.toward(direction)
  if not ahead.is_in_yard() { return :blocked(none) }

  var deed = Deed.trotted
  if @things.find_where(thing => thing.at == ahead) is some(index) {
    kind = @things[index].kind
    path = @path_of(@things[index], direction)
    landing = path.last() else return :blocked(kind)
    @things[index].at = landing
    smash(edit @nests, path)
    deed = :pushed(kind)
  }

  @piglet = ahead
  smash(edit @nests, [ahead])
  deed
}

fn smash(edit nests: List<Nest>, squares: [Square]) {
  claim nests.size == old nests.size
  claim every i, nest in old nests {
    nests[i].at == nest.at and nests[i].is_whole == (nest.is_whole and not squares.has(nest.at))
  }

  for edit nest in nests {
    if squares.has(nest.at) { nest.is_whole = false }
  }
}

// Eggs don't count, since they stop nothing.
fn Yard.is_clear(self, square: Square) -> Bool {
  square.is_in_yard() and square != @piglet and not @things.any(thing => thing.at == square)
}

// The squares that a thing crosses when it's pushed, of which the last is where it stops. There are
// none if it won't budge.
fn Yard.path_of(self, thing: Thing, direction: Direction) -> List<Square> {
  require thing.is_in_yard() and thing.at == @piglet.toward(direction)
  claim every square in result { @is_clear(square) }
  claim result.is_empty() == not laws.is_pushed(self, direction, thing)
  claim if result.last() is some(landing) {
    laws.stops_at(self, direction, thing, landing) and every square: Square {
      result.has(square) == laws.is_swept(square, thing, landing, direction)
    }
  }

  next = thing.at.toward(direction)
  if not @is_clear(next) { return [] }

  match thing.kind {
    :bale => [next]
    :bucket => @clear_run(next, direction)
    :gate(post) => {
      is_side_on =
        thing.at != post.toward(direction) and thing.at != post.toward(opposite(direction))
      landing = post.toward(direction)
      if is_side_on and @is_clear(landing) { [next, landing] } else { [] }
    }
    :goose(_) | :post | :tree | :trough => []
  }
}

fn Yard.clear_run(self, from: Square, direction: Direction) -> List<Square> {
  claim every square in result { @is_clear(square) }
  claim every i, square in result { is_along(square, from, direction, i) }
  claim result.is_empty() == not @is_clear(from)
  claim if result.last() is some(last) { not @is_clear(last.toward(direction)) }

  var run = List<Square>(), square = from
  for _ in 0..grid.columns {
    if not @is_clear(square) { break }
    run.push(square)
    square = square.toward(direction)
  }

  run
}

spec fn is_along(square: Square, from: Square, direction: Direction, distance: Int) -> Bool {
  match direction {
    :up => square.x == from.x and square.y == from.y - distance
    :right => square.y == from.y and square.x == from.x + distance
    :down => square.x == from.x and square.y == from.y + distance
    :left => square.y == from.y and square.x == from.x - distance
  }
}
