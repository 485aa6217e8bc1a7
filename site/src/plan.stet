// Reads yards and steps that are written as text.
//
//     S  the scale, with the piglet on it    H  a hay bale    +  a gatepost             T  a tree
//     e  a nest of eggs                      b  a bucket      =  the gate beside one    W  a trough
//     ^ > v <  a goose, heading that way
import ./grid { Direction, Square }
import ./yard { Kind, Nest, Thing, Yard }

// A plan has a line for each row of the yard, with a space between its squares.
pub fn read_yard(plan: Str) -> Yard? {
  marks = try read_marks(plan)
  var scale: Square? = none, things = List<Thing>(), nests = List<Nest>()
  for at, mark in marks {
    match mark {
      "." => continue
      "S" if scale is none => scale = at
      "e" => nests.push(Nest { at })
      "=" => things.push(Thing { kind: :gate(try post_beside(at, marks)), at })
      else => things.push(Thing { kind: try kind_marked(mark), at })
    }
  }

  Yard.of(try scale, things, nests)
}

fn read_marks(plan: Str) -> Map<Square, Text>? {
  var marks = Map<Square, Text>()
  for y, line in plan.lines() {
    for x, mark in line.split(' ').list() { marks[Square { x, y }] = mark }
  }

  fills_yard = marks.size == grid.columns * grid.rows and marks.all((at, _) => at.is_in_yard())
  if fills_yard { marks } else { none }
}

table kind_marked(mark: Str) -> Kind? {
  "H"  => :bale
  "b"  => :bucket
  "+"  => :post
  "T"  => :tree
  "W"  => :trough
  "^"  => :goose(:up)
  ">"  => :goose(:right)
  "v"  => :goose(:down)
  "<"  => :goose(:left)
  else => none
}

fn post_beside(gate: Square, marks: Map<Square, Text>) -> Square? {
  Direction.all.map(direction => gate.toward(direction)).first_where(at => marks.get(at) == "+")
}

// Reads steps such as "RRDLU". Spaces between them are skipped.
pub fn read_steps(letters: Str) -> List<Direction>? {
  var steps = List<Direction>()
  for letter in letters.bytes {
    if letter == ' ' { continue }
    steps.push(try Direction.of_letter(letter))
  }

  steps
}
