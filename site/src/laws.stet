// The laws of the farmyard, which yard.stet is proved to follow. They compare the yard before a
// turn with the yard after it. They use none of yard.stet's helpers, so that one slip can't change
// both the code and what it's held to.
import ./grid { Square, opposite }
import ./yard { Thing, Yard }

// Every goose has had its go, once.
pub spec fn geese_have_moved(before: Yard, after: Yard) -> Bool {
  every index in 0..before.things.size { has_had_its_go(before.things, after, index) }
}

// A goose goes one square on if its way is open, and otherwise turns round where it stands.
pub spec fn has_had_its_go(before: [Thing], after: Yard, index: Int) -> Bool {
  goose = before.get(index) else return true
  :goose(heading) = goose.kind else return true
  now = after.things.get(index) else return false
  ahead = goose.at.toward(heading)
  if is_open_to_goose(before, after, index, ahead) {
    now.kind == :goose(heading) and now.at == ahead
  } else {
    now.kind == :goose(opposite(heading)) and now.at == goose.at
  }
}

// The geese go after the piglet, in the order that they're listed. So a goose finds the later geese
// where they were, and all else where it ends up. A nest stops it, whether it's whole or smashed.
spec fn is_open_to_goose(before: [Thing], after: Yard, index: Int, square: Square) -> Bool {
  square.is_in_yard()
    and square != after.piglet
    and (every nest in after.nests { nest.at != square })
    and every other, thing in before {
      if other >= index and thing.kind is :goose(_) {
        thing.at != square
      } else {
        after.things.get(other) is some(now) and now.at != square
      }
    }
}
