// The laws of the farmyard, which yard.stet is proved to follow. They compare the yard before a
// turn with the yard after it. They use none of yard.stet's helpers, so that one slip can't change
// both the code and what it's held to.
import ./grid { Direction, Square, opposite }
import ./yard { Deed, Thing, Yard }

// One turn, in which the piglet tries one step and then the geese move.
pub spec fn is_turn(before: Yard, direction: Direction, deed: Deed, after: Yard) -> Bool {
  is_deed(before, direction, deed)
    and after.piglet
      == (if deed is :blocked(_) { before.piglet } else { before.piglet.toward(direction) })
    and after.scale == before.scale
    and things_have_moved(before, direction, after)
    and eggs_have_smashed(before, direction, after)
    and geese_have_moved(before, after)
}

// The step is blocked just if it meets the fence, or a thing that won't budge.
pub spec fn is_deed(before: Yard, direction: Direction, deed: Deed) -> Bool {
  ahead = before.piglet.toward(direction)
  if not ahead.is_in_yard() { return deed == :blocked(none) }
  if is_free(before, ahead) { return deed == :trotted }
  every thing in before.things {
    if thing.at == ahead {
      deed
        == if is_pushed(before, direction, thing) {
          Deed.pushed(thing.kind)
        } else {
          Deed.blocked(thing.kind)
        }
    }
  }
}

// A thing is pushed if the piglet walks into it and it has room to go. A gate has to be met from
// the side, and needs room for its whole swing.
pub spec fn is_pushed(before: Yard, direction: Direction, thing: Thing) -> Bool {
  if thing.at != before.piglet.toward(direction) { return false }
  has_room = is_free(before, thing.at.toward(direction))
  match thing.kind {
    :bale | :bucket => has_room
    :gate(post) => has_room
      and thing.at != post.toward(direction)
      and post != thing.at.toward(direction)
      and is_free(before, post.toward(direction))
    :goose(_) | :post | :tree | :trough => false
  }
}

// Apart from the geese, only the thing that's pushed moves.
pub spec fn things_have_moved(before: Yard, direction: Direction, after: Yard) -> Bool {
  after.things.size == before.things.size and every index, thing in before.things {
    if is_pushed(before, direction, thing) {
      after.things[index].kind == thing.kind
        and stops_at(before, direction, thing, after.things[index].at)
    } else {
      thing.kind is :goose(_) or after.things[index] == thing
    }
  }
}

// A bale goes one square, a gate goes a quarter turn, and a bucket rolls as far as it can.
pub spec fn stops_at(before: Yard, direction: Direction, thing: Thing, landing: Square) -> Bool {
  match thing.kind {
    :gate(post) => landing == post.toward(direction)
    :bucket => is_beyond(landing, thing.at, direction)
      and not is_free(before, landing.toward(direction))
      and every other in before.things { not is_passed(other.at, thing.at, landing, direction) }
    else => landing == thing.at.toward(direction)
  }
}

// A nest is smashed just if the piglet steps on it, or a pushed thing crosses it or stops on it.
pub spec fn eggs_have_smashed(before: Yard, direction: Direction, after: Yard) -> Bool {
  after.nests.size == before.nests.size and every index, nest in before.nests {
    after.nests[index].at == nest.at
      and after.nests[index].is_whole
        == (nest.is_whole and not is_crushed(before, direction, after, nest.at))
  }
}

spec fn is_crushed(before: Yard, direction: Direction, after: Yard, square: Square) -> Bool {
  (square == after.piglet and square != before.piglet) or any index, thing in before.things {
    is_pushed(before, direction, thing)
      and after.things.get(index) is some(now)
      and is_swept(square, thing, now.at, direction)
  }
}

// A gate sweeps the corner on its way round, and anything else goes straight.
pub spec fn is_swept(square: Square, thing: Thing, landing: Square, direction: Direction) -> Bool {
  if thing.kind is :gate(_) {
    square == thing.at.toward(direction) or square == landing
  } else {
    is_passed(square, thing.at, landing, direction)
  }
}

// Every goose has had its go, once.
pub spec fn geese_have_moved(before: Yard, after: Yard) -> Bool {
  every index in 0..before.things.size { has_had_its_go(before.things, after, index) }
}

// A goose goes one square on if its way is open, and otherwise turns round where it stands.
pub spec fn has_had_its_go(before: [Thing], after: Yard, index: Int) -> Bool {
  goose = before.get(index) else return true
  :goose(heading) = goose.kind else return true
  now = after.things.get(index) else return false
  ahead = goose.at.toward(heading)
  if is_open_to_goose(before, after, index, ahead) {
    now.kind == :goose(heading) and now.at == ahead
  } else {
    now.kind == :goose(opposite(heading)) and now.at == goose.at
  }
}

// The geese go after the piglet, in the order that they're listed. So a goose finds the later geese
// where they were, and all else where it ends up. A nest stops it, whether it's whole or smashed.
spec fn is_open_to_goose(before: [Thing], after: Yard, index: Int, square: Square) -> Bool {
  square.is_in_yard()
    and square != after.piglet
    and (every nest in after.nests { nest.at != square })
    and every other, thing in before {
      if other >= index and thing.kind is :goose(_) {
        thing.at != square
      } else {
        after.things.get(other) is some(now) and now.at != square
      }
    }
}

pub spec fn is_free(yard: Yard, square: Square) -> Bool {
  square.is_in_yard()
    and square != yard.piglet
    and every thing in yard.things { thing.at != square }
}

// Whether something that goes straight from one square to another crosses this one or stops on it.
pub spec fn is_passed(square: Square, from: Square, to: Square, direction: Direction) -> Bool {
  is_beyond(square, from, direction) and not is_beyond(square, to, direction)
}

pub spec fn is_beyond(square: Square, from: Square, direction: Direction) -> Bool {
  match direction {
    :up => square.x == from.x and square.y < from.y
    :right => square.y == from.y and square.x > from.x
    :down => square.x == from.x and square.y > from.y
    :left => square.y == from.y and square.x < from.x
  }
}
